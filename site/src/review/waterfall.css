h3 { outline: none }
p { margin-block: 0.2rem 0.6rem }
.waterfall > small { margin-top: 0.6rem }

.entry {
  display: grid;
  grid-template-columns: 1.2rem minmax(0, 1fr) 27% 6rem;
  gap: 0.5rem;
  align-items: center;
  width: 100%;
  min-height: 2.75rem;
  padding: 0 0.5rem;
  border-radius: var(--radius);
  line-height: 1.25;
  text-align: start;
  white-space: normal;
}

.entry > :has(.finding + .finding) { padding-block: 0.3rem }
button.entry:hover { background: var(--muted) }
button.entry[aria-pressed="true"] { background: color-mix(in srgb, var(--primary) 12%, transparent) }
.total { border-top: 1px solid var(--border); border-radius: 0 }
small { display: block; color: var(--muted-foreground); font-size: 0.8rem }
.cost { text-align: end; font-variant-numeric: tabular-nums }
.cost.muted b { font-weight: 400 }
.mark { color: var(--done-right) }
.mark.lost { color: var(--primary-text) }

/* The chart stretches to its row's height, without adding to it. */
.entry > svg { width: 100%; height: 0; min-height: 100% }
path { stroke: var(--muted-foreground); vector-effect: non-scaling-stroke }
rect { fill: #e2458f }
rect.low { fill: #3a8fc4 }
rect.forgiven { fill: #94a5ad }
rect.off-left { mask-image: linear-gradient(to left, #000 50%, transparent) }
rect.off-right { mask-image: linear-gradient(to right, #000 50%, transparent) }
.total rect { fill: var(--foreground) }

@media (max-width: 46rem) {
  .entry { grid-template-columns: 1.1rem minmax(0, 1fr) 18% 4.6rem; min-height: 3.7rem; padding-inline: 0.25rem }
}
