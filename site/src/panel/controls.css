.controls {
  grid-area: controls;
  display: flex;
  flex-direction: column;
  gap: 0.75rem;
  padding: 1rem 1.5rem 1.5rem;
}

.tools { container-type: inline-size; display: grid; grid-auto-flow: column; grid-auto-columns: minmax(0, 1fr); gap: 0.5rem }

/* A narrow panel has room for their words, but not for their icons too. */
@container (width < 17rem) {
  .tools button { padding-inline: 0 }
  .tools button > :global(svg) { display: none }
}

.news {
  display: grid;
  align-content: center;
  gap: 0.2rem;
  min-height: 4.2rem;
  padding: 0.6rem 1rem;
  border-radius: var(--radius);
  background: #f5e9cb;
}

.news.won { background: #dfedc4; --star-size: 1.75rem }
.news h3, .news p { margin: 0 }
.news small { color: var(--faded-ink); font-size: 0.85rem }
.news h3 { font: 700 1.25rem var(--font-heading) }

.main { min-height: 3.1rem; font-size: 1.15rem; font-weight: 700 }

.helps { display: flex; flex-wrap: wrap; align-items: center; gap: 0.25rem 0.5rem; white-space: nowrap }
.helps label { margin: 0 }
.helps button { padding-inline: 0.5rem }
.worth { display: flex; align-items: center; gap: 0.3rem; margin-inline-start: auto; color: var(--faded-ink) }

@media (max-width: 860px) and (orientation: portrait), (max-height: 520px) {
  .controls { gap: 0.5rem; padding: 0.6rem 1rem 1rem }
  .news { min-height: 3.3rem; padding-block: 0.3rem; line-height: 1.35 }
}
