// Outlines and paints that several drawings share.

// The origin is the middle of the flask's base.
pub const flask_outline =
  "M-24 -168 q4 3 4 8 v42 L-78 -16 q-7 16 11 16 h134 q18 0 11 -16 L20 -118 v-42 q0 -5 4 -8"

// Draw this once, since the drawings refer to its parts by their ids.
pub view SharedShapes() {
  <svg class="sr-only" aria-hidden="true">
    <defs>
      <clipPath id="inside-flask"><path d={flask_outline}/></clipPath>
      <clipPath id="under-surface"><rect x="-100" y="0" width="200" height="200"/></clipPath>
      <clipPath id="inside-lens"><circle r="132"/></clipPath>
      <radialGradient id="pink-cloud">
        <stop offset="0.25" stop-color="#e6178a" stop-opacity="0.75"/>
        <stop offset="1" stop-color="#e6178a" stop-opacity="0"/>
      </radialGradient>
      <pattern id="wall-tiles" width="116" height="58" patternUnits="userSpaceOnUse">
        <path d="M0 0 H116 M0 0 V58" stroke="#fff" stroke-width="3" opacity="0.6"/>
      </pattern>
    </defs>
  </svg>
}
