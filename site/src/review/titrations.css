.shifts { display: grid; grid-template-columns: minmax(0, 1fr); gap: 0.4rem }
.shifts :global(tr:has([aria-pressed="true"])) { --row-background: color-mix(in srgb, var(--primary) 12%, transparent) }
header { display: flex; flex-wrap: wrap; gap: 0.5rem 1rem; align-items: center; justify-content: space-between }
h3 { outline: none }
.link { min-height: 1.75rem }
.link[aria-pressed="true"] { font-weight: 700 }
.use { margin-inline-start: 0.5rem }
.finding { display: block; white-space: normal }
