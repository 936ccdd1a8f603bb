.heading { grid-area: heading; padding: 1.4rem 1.5rem 0 }
h1, h2, p { margin: 0 }

.masthead {
  display: flex;
  align-items: start;
  justify-content: space-between;
  padding-bottom: 0.9rem;
  border-bottom: 2px dotted var(--rule);
}

.masthead button { flex: none; background: none; color: var(--faded-ink) }

h1 {
  color: var(--primary-text);
  font: italic 700 2.15rem / 1.02 var(--font-heading);
}

h2 { font: 700 1.6rem / 1.2 var(--font-heading); overflow-wrap: anywhere; white-space: pre-wrap }
.place { display: flex; align-items: center; gap: 0.5rem; margin-top: 0.8rem }
.place button { margin-inline-start: auto }

.number {
  color: var(--faded-ink);
  font-size: 0.75rem;
  font-weight: 700;
  letter-spacing: 0.07em;
  text-transform: uppercase;
}

.remark { display: flex; align-items: start; justify-content: space-between; gap: 0.5rem; min-height: 3lh; margin-top: 0.3rem }
.shape { display: flex; align-items: center; justify-content: space-between; gap: 0.5rem; margin-top: 0.3rem }
.shape > button, .remark > :global(button) { flex: none }

/* In a narrow panel the words wrap, and if that isn't enough, the button goes below them. */
.place, .shape, .remark { flex-wrap: wrap }
.number, .shape > p, .remark > p { flex: 1; max-width: max-content }

@media (max-width: 860px) and (orientation: portrait), (max-height: 520px) {
  .heading { padding: 0.6rem 1rem }
  .masthead { align-items: center; margin-top: -0.4rem; padding-bottom: 0 }
  h1 { font-size: 1.3rem }
  h2 { font-size: 1.25rem }
  .place { margin-top: 0.4rem }
  .shape { margin-top: -0.2rem }
  .remark { min-height: 0; margin-top: 0.1rem; font-size: 0.875rem; line-height: 1.35 }
}

@media (max-height: 520px) {
  .shape { row-gap: 0.9rem }
  .shape > button { align-self: end; margin-top: -0.8rem }
}
