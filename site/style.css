@import "stet/look";

@palette { color: #b4491f; gray: warm }

:root {
  --paper: #fdf6e4;
  --ink: #3d2714;
  --faded-ink: #74593c;
  --rule: #e6d5b0;
  --radius: 12px;
  --font-heading: "Iowan Old Style", "Palatino Linotype", Palatino, Georgia, serif;
}

/* The controls go beside the board, or on a narrow screen above and below it. */
.game {
  display: grid;
  grid-template: "heading stage" auto "controls stage" auto "guide stage" 1fr / min(23rem, 42vw) 1fr;
  min-height: 100dvh;
  background: var(--paper);
  color: var(--ink);
  font-size: 0.95rem;
  --secondary: #efe0bb;
  --accent: #f5e9cb;
}

/* Its size never depends on the words beside it, so the board can't shift during a drag. */
.stage { grid-area: stage; position: sticky; top: 0; height: 100dvh }

/* It lies over the board, which mustn't shift when it goes, and a stroke can begin beneath it. */
.notice {
  position: absolute;
  inset: auto 0 0.4rem;
  width: fit-content;
  max-width: 96%;
  margin-inline: auto;
  padding: 0.25rem 0.7rem;
  background: #ffd45e;
  font-size: min(1em, 3.8vw);
  pointer-events: none;
}

@media (max-width: 860px) and (orientation: portrait) {
  .game { grid-template: "heading" "stage" "controls" "guide" 1fr / 100% }
  .stage { position: relative; height: clamp(78vw, 100svh - 25rem, 110vw) }
  .kitchen { height: clamp(78vw, 100svh - 28.5rem, 110vw) }
}

.dough-white { --dough: #fbeec9; --crust: #cf9242 }
.dough-golden { --dough: #f8dc9c; --crust: #c0742a }
.dough-sponge { --dough: #fde7a0; --crust: #dfa032 }
.dough-rye { --dough: #e6c99e; --crust: #8f5630 }
.dough-ginger { --dough: #e3ac6c; --crust: #a25a22 }
