text { font-size: 12px; fill: var(--lab-ink); text-anchor: middle }
.name { font-size: 17px; font-weight: 700 }
.plastic { fill: #f7fbfc; stroke: #9db4bd; stroke-width: 2 }
.spout { fill: none; stroke: #2f9e8f; stroke-width: 5; stroke-linecap: round }
.peg { stroke: #a67f53; stroke-width: 6; stroke-linecap: round }
.aliquot { opacity: 0 }
.lifted { animation: lift 0.7s ease-in-out }
.delivering { animation: deliver 1.4s ease-in-out }
.delivering .aliquot { animation: empty 1.1s ease-in }

@keyframes lift { 40% { translate: 0 -18px } }
@keyframes deliver { 20%, 75% { translate: 70px 60px; rotate: -90deg } }
@keyframes empty { from { opacity: 1 } }
