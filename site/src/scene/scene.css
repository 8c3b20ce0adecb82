svg { display: block; width: 100%; height: 100%; background: var(--lab-wall); user-select: none }
.tap-target { fill: transparent }
.tap-target.usable { cursor: pointer }
.leader { fill: none; stroke: #2b3f48; stroke-width: 1.5; opacity: 0.45 }
.magnifier { translate: 495px 168px; transition: translate 0.5s, scale 0.5s }
.magnifier.near { translate: 452px 225px; scale: 1.45 }
.shelf { transition: opacity 0.5s }
svg:has(.near) .shelf { opacity: 0.2 }
.sliding { transition: translate 0.6s ease-in-out }
.rinsing { animation: shake 0.18s ease-in-out 3 }
.swirling { transform-origin: 0 -160px; animation: swirl 0.4s ease-in-out infinite }

@keyframes swirl { 25% { rotate: 4deg } 75% { rotate: -4deg } }
@keyframes shake { 25% { translate: -3px 0 } 75% { translate: 3px 0 } }
