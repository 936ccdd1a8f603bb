@import "stet/look";

@palette { color: #b4491f; gray: warm }

:root {
  --paper: #fdf6e4;
  --ink: #3d2714;
  --faded-ink: #74593c;
  --rule: #e6d5b0;
  --radius: 12px;
  --font-heading: "Iowan Old Style", "Palatino Linotype", Palatino, Georgia, serif;
}

/* The controls go beside the board, or on a narrow screen above and below it. */
.game {
  display: grid;
  grid-template: "heading stage" auto "controls stage" 1fr / 22rem 1fr;
  min-height: 100dvh;
  background: var(--paper);
  color: var(--ink);
}

.heading { grid-area: heading; padding: 1.5rem 1.5rem 0 }
.stage { grid-area: stage; position: relative; overflow: hidden }

@media (max-width: 860px) and (orientation: portrait) {
  .game { grid-template: "heading" auto "stage" minmax(85vw, 1fr) "controls" auto / 100% }
  .heading { padding: 0.75rem 1rem }
}
