text { font-size: 12px; fill: var(--lab-ink) }
.mark { stroke: var(--lab-ink); stroke-width: 0.8; opacity: 0.7 }
.bubble { fill: #fff; stroke: #3d7fa3; stroke-width: 1.4 }
.barrel { fill: #f4f7f8; stroke: var(--glass-edge); stroke-width: 2 }
.handle { fill: #1d6fa5; transition: rotate 0.15s }
.jet { stroke: #8cc8e8; stroke-width: 3.5; animation: gush 0.09s infinite alternate }
.drop { fill: #5aa9d6; opacity: 0; animation: fall 0.32s ease-in }
.column { transform-box: fill-box; transform-origin: bottom; animation: fill-up 0.8s ease-out }
.funnel { animation: lower 0.3s ease-out }

@keyframes fill-up { from { scale: 1 0 } }
@keyframes lower { from { translate: 0 -30px; opacity: 0 } }
@keyframes gush { to { transform: scaleX(0.65) } }
@keyframes fall { from { translate: 0 0 } from, 90% { opacity: 1 } }
