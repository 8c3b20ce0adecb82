@import "stet/look";

@palette { color: #c2186b; gray: cool }

:root {
  --radius: 10px;
  --font-size: 15px;
  --font-heading: "Iowan Old Style", Charter, Georgia, "Liberation Serif", serif;
  --done-right: light-dark(#14745f, #5fd0b3);

  /* The laboratory is lit the same in dark mode, since a faint pink only shows against white. */
  --lab-wall: #e3eeee;
  --lab-ink: #1f3a44;
  --glass-edge: #5c7a86;
  --clear-liquid: #b7dcee;
  --pink: #f5148c;
}

h1, h2, h3, p { margin: 0 }
h2 { font-family: var(--font-heading); font-size: 1.7rem }
h3 { font-size: 1.15rem }

/* These are shared by all the drawings of glassware. */
.glass-back { fill: #fff; fill-opacity: 0.8 }
.glass-edge { fill: none; stroke: var(--glass-edge); stroke-width: 2; stroke-linejoin: round; stroke-linecap: round }
.glint { fill: none; stroke: #fff; stroke-width: 3; stroke-linecap: round; opacity: 0.8 }
.liquid { fill: var(--clear-liquid) }
.bead { fill: #8cc8e8; stroke: #4a94bd; stroke-width: 0.8 }

@media (prefers-reduced-motion: reduce) {
  svg * { animation-duration: 0s !important; transition-duration: 0s !important }
}

/* A station is a group of moves in the notebook, under a heading and its state. */
.station { display: grid; gap: 0.5rem }
.station > header { display: flex; flex-wrap: wrap; gap: 0 1rem; align-items: baseline; justify-content: space-between }
.moves { display: grid; grid-template-columns: 1fr 1fr; gap: 0.5rem }

/* A step is one page of the notebook, with the way onward at its foot. */
.step { display: flex; flex-direction: column; gap: 1rem; max-width: none }
.step > footer { display: flex; flex-wrap: wrap; gap: 0.5rem; justify-content: flex-end }

/* On a phone it's the page that scrolls the notebook, between the bench and the advice. */
@media (max-width: 46rem) {
  html:has(.laboratory) { scroll-padding-top: 48dvh }
  html:has(.listening) { scroll-padding-bottom: 11rem }
}
