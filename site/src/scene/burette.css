text { font-size: 12px; fill: var(--lab-ink) }
.mark { stroke: var(--lab-ink); stroke-width: 0.8; opacity: 0.7 }
.bubble { fill: #fff; stroke: #3d7fa3; stroke-width: 1.4 }
.barrel { fill: #f4f7f8; stroke: var(--glass-edge); stroke-width: 2 }
.handle { fill: #1d6fa5 }
.column { transform-box: fill-box; transform-origin: bottom; animation: fill-up 0.8s ease-out }
.funnel { animation: lower 0.3s ease-out }

@keyframes fill-up { from { scale: 1 0 } }
@keyframes lower { from { translate: 0 -30px; opacity: 0 } }
