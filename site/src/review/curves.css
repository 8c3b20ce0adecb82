svg { width: 100% }
text { font-size: 12px; fill: var(--muted-foreground) }
.rule { stroke: var(--border) }
polyline { fill: none; stroke: currentColor; stroke-width: 2.5; stroke-linejoin: round }
circle { fill: currentColor }
.with-slip { color: var(--primary-text) }
.without-slip { color: var(--done-right) }
.without-slip polyline { stroke-dasharray: 6 4 }

@media (max-width: 46rem) {
  text { font-size: 15px }
}
