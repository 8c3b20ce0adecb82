text { font-size: 14px; fill: var(--lab-ink); text-anchor: middle }
.contents { transition: translate 0.5s ease-out }
.tint { fill: var(--pink); transition: opacity 0.3s }
.surface { stroke: var(--glass-edge); stroke-width: 2; opacity: 0.45 }
.cloud { transition-property: scale }
