.pantry { width: min(46rem, 100vw - 1.5rem); max-width: none; background: var(--paper); color: var(--ink) }

/* A full Homemade shelf makes the pantry scroll, and Close has to stay within reach. */
.pantry { --inset: 1.5rem; padding: var(--inset); scroll-padding-block: 4rem 1rem }
.pantry > .top { position: sticky; top: calc(-1 * var(--inset)); margin-block: -0.5rem; padding-block: 0.5rem; background: var(--paper) }

.top, .oven { display: flex; align-items: center; gap: 0.5rem 0.75rem }
.top h2 { margin: 0; font: 700 1.5rem var(--font-heading) }
.top p, .oven p { margin: 0 auto 0 0; color: var(--faded-ink) }
.top .end { margin-inline-start: auto }
.muted { margin: 0; color: var(--faded-ink) }
.oven { flex-wrap: wrap }

.homemade { margin-top: 1rem; padding-top: 1rem; border-top: 2px dotted var(--rule) }
.homemade h3 { margin: 0 auto 0 0; font: 700 1.25rem var(--font-heading) }
.homemade p { margin: 0.5rem 0 0; color: var(--faded-ink) }
.homemade .shelves { margin-bottom: 0 }

.shelves {
  display: grid;
  grid-template-columns: repeat(4, minmax(0, 1fr));
  gap: 0.5rem;
  margin-block: 1rem;
}

.jar {
  display: grid;
  justify-items: center;
  align-content: space-between;
  gap: 0.15rem;
  padding: 0.5rem;
  border: 2px solid transparent;
  border-radius: var(--radius);
  background: #f5e9cb;
  font-weight: 600;
  text-align: center;
  overflow-wrap: anywhere;
}

.jar:hover { background: #efdfb6 }
.jar[aria-current] { border-color: var(--primary) }
.thumbnail { width: min(100%, 6.2rem); height: auto }
.bread { fill: var(--dough); stroke: var(--crust); stroke-width: 220; stroke-linejoin: round }
.fruit { fill: #4b2039 }

@media (max-width: 560px) {
  .shelves { grid-template-columns: repeat(3, minmax(0, 1fr)); font-size: 0.8rem }
  .pantry { --inset: 0.9rem }
  .jar { padding: 0.3rem; line-height: 1.15 }
  .thumbnail { width: 4.2rem }
  .oven p { width: 100% }
}
