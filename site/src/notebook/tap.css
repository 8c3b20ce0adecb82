.tap { grid-column: 1 / -1; display: grid; grid-template-columns: 1.2fr repeat(3, minmax(0, 1fr)); gap: 0.5rem }

/* Quick taps on a phone are drops, and not a wish to zoom. */
button { padding-inline: 0.25rem; touch-action: manipulation }
