.reading { width: 100%; border-radius: var(--radius); background: var(--lab-wall) }
text { font-size: 15px; font-weight: 700; fill: currentColor }
path, line { stroke: currentColor; stroke-width: 2; stroke-dasharray: 5 3 }
.actual { color: #14745f }
.written { color: #b3145f }

.working { display: grid; grid-template-columns: auto 1fr; gap: 0; margin: 0 }
.working > * { margin: 0; padding: 0.6rem 1rem 0.6rem 0; border-top: 1px solid var(--border) }
dt { color: var(--muted-foreground) }
dd { font-variant-numeric: tabular-nums; overflow-wrap: anywhere }
