text { font-size: 19px; font-weight: 700; fill: var(--lab-ink); text-anchor: end }
line { stroke: var(--lab-ink); stroke-width: 1.1 }
.whole { stroke-width: 1.7 }
.far-side { fill: none; stroke: var(--lab-ink); stroke-dasharray: 2 3; opacity: 0.4 }
.rim { fill: none; stroke: #2b3f48; stroke-width: 7 }
.eye { color: #b4470f; stroke: currentColor; stroke-width: 1.6; stroke-linecap: round; transition: rotate 0.15s }
.eye path { fill: none }
.eye.level { color: #14745f }
