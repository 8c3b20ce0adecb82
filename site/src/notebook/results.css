.station { grid-template-columns: minmax(0, 1fr) }

/* The label fills its cell, so that a finger needn't find the box. */
label { margin-block: -0.6rem; padding-block: 0.7rem }
