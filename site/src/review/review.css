header { display: flex; flex-wrap: wrap; gap: 0.75rem 2.5rem; align-items: center }
header > div { margin-inline-end: auto }
h2 { font-size: clamp(1.6rem, 3vw, 2.2rem); outline: none }
.alert { margin: 0 }
.figures { display: flex; flex-wrap: wrap; gap: 0.5rem 1.5rem; margin: 0 }
dt { color: var(--muted-foreground); font-size: 0.85rem }
dd { margin: 0; font-size: 1.35rem; font-weight: 700; font-variant-numeric: tabular-nums; overflow-wrap: anywhere }
dd small { font-size: 0.8rem; font-weight: 400 }
.halves, .several { display: grid; grid-template-columns: repeat(2, minmax(0, 1fr)); gap: 2rem; align-items: start }
.several { row-gap: 0.75rem; align-items: center }
.several .agreement { display: block; font-size: 1.15rem }

.slip {
  display: grid;
  gap: 0.7rem;
  padding: 1.1rem;
  border: 1px solid var(--border);
  border-radius: calc(var(--radius) * 1.5);
  background: var(--card);
}

@media (max-width: 62rem) {
  .halves, .several { grid-template-columns: minmax(0, 1fr) }
}
