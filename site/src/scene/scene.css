svg { display: block; width: 100%; height: 100%; background: var(--lab-wall); user-select: none }
.tap-target { fill: transparent; cursor: pointer }
.sliding { transition: translate 0.6s ease-in-out }
.rinsing { animation: shake 0.18s ease-in-out 3 }

@keyframes shake { 25% { translate: -3px 0 } 75% { translate: 3px 0 } }
