.sides { display: grid; grid-template-columns: repeat(2, minmax(0, 1fr)); gap: 0.3rem 0.75rem }
figure { display: grid; grid-template-rows: subgrid; grid-row: span 3; margin: 0 }
figure > svg { width: 100%; border-radius: var(--radius); background: var(--lab-wall) }
h4 { margin: 0; font-size: 0.9rem }
.kept h4 { color: var(--primary-text) }
.removed h4 { color: var(--done-right) }
figcaption { margin: 0; color: var(--foreground); font-size: 0.9rem; font-variant-numeric: tabular-nums }
.transport { display: grid; grid-template-columns: 6rem 1fr; gap: 0.75rem; align-items: center }
.readings { font-size: 32px; font-variant-numeric: tabular-nums; fill: var(--lab-ink); text-anchor: middle }
