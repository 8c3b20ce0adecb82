.station :global(button) { min-height: 3rem; padding-inline: 0.25rem }
.moves { grid-template-columns: repeat(3, 1fr) }

.observation {
  display: grid;
  grid-template-columns: 7rem 1fr;
  gap: 1.25rem;
  align-items: center;
  font: italic 1.25rem/1.3 var(--font-heading);
}
