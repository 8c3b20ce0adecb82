.app { --masthead-height: 3.5rem }

.masthead {
  display: flex;
  align-items: center;
  gap: 0.25rem;
  height: var(--masthead-height);
  padding: 0 1.25rem;
  border-bottom: 1px solid var(--border);
}

h1 { display: flex; align-items: center; gap: 0.5rem; font-size: 1.4rem; white-space: nowrap }
h1 :global(svg) { color: var(--primary-text) }
.masthead > button { flex: none }
.sample { margin-inline: 1rem auto; line-height: 1.15 }
.masthead :global([role="tablist"]) { flex: none; margin: 0 0.75rem; border: 0; box-shadow: none }
main > :global([role="tabpanel"]) { margin: 0; padding: 0 }
.desk { display: grid; grid-template-columns: minmax(0, 1fr); gap: 1.4rem; max-width: 84rem; margin: auto; padding: 1.25rem clamp(0.75rem, 2.5vw, 2rem) 3rem }

.laboratory {
  display: grid;
  grid-template: minmax(0, 1fr) / minmax(0, 1fr) clamp(25rem, 38vw, 34rem);
  height: calc(100dvh - var(--masthead-height));
}

.notebook { display: flex; flex-direction: column; gap: 1.1rem; padding: 1.25rem 1.5rem; overflow-y: auto }

/* The demonstrator's advice sticks to the foot, so a control that's there isn't yet in view. */
.notebook:has(:global(.listening)) { scroll-padding-bottom: 11rem }

/* On a phone the bench stays in sight, while the notebook scrolls beneath it. */
@media (max-width: 46rem) {
  .masthead { flex-wrap: wrap; gap: 0; height: auto; padding: 0.25rem 0.75rem 0 }
  .masthead :global([role="tablist"]) { order: 1; width: 100%; margin: 0 }
  h1 { font-size: 1.2rem; margin-inline-end: auto }
  .sample { display: none }
  .laboratory { display: block; height: auto }
  .scene { position: sticky; top: 0; z-index: 1; height: 46dvh }
  .notebook { padding: 1rem; overflow: visible }

  /* While titrating, the bench gives up some room, so that nobody has to scroll with the tap open. */
  .titrating .scene { height: 39dvh }
  .titrating .notebook { gap: 0.6rem }
  .titrating :global(h2) { font-size: 1.4rem }

  /* The phone's keyboard takes the room that the notebook had. */
  .laboratory:has(:global(input[inputmode]:focus)) .scene { position: static }

  /* Ticking titers needs the whole table in sight, and not the bench. */
  .laboratory:has(:global(.results input)) .scene { position: static }
}
