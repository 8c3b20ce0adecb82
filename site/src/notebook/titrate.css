.station :global(button) { min-height: 3rem; padding-inline: 0.25rem }
.moves { grid-template-columns: repeat(3, 1fr) }

.observation {
  display: grid;
  grid-template-columns: 7rem 1fr;
  gap: 1.25rem;
  align-items: center;
  font: italic 1.25rem/1.3 var(--font-heading);
}

/* On a phone the instructions go under the controls and the color, which have to be in sight. */
@media (max-width: 46rem) {
  .step { gap: 0.6rem }
  .step > p, .observation ~ * { order: 1 }
  .observation { grid-template-columns: 3rem 1fr; gap: 0.75rem; font-size: 1.15rem }
}
