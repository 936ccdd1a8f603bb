p { margin: 0 }
small { color: var(--faded-ink); font-size: 0.85rem }
.refusal { color: #a81d0e; font-size: 0.85rem; font-weight: 700 }

.rack { display: grid; grid-template-columns: repeat(4, minmax(0, 1fr)); gap: 0.4rem }

.tool {
  display: grid;
  justify-items: center;
  padding: 0.35rem 0 0.25rem;
  border: 2px solid transparent;
  border-radius: var(--radius);
  background: #f5e9cb;
  font-size: 0.76rem;
  font-weight: 600;
  line-height: 1.2;
  text-align: center;
}

.tool:hover { background: #efdfb6 }
.tool[aria-pressed="true"] { border-color: var(--primary); background: #ffe9a8 }
.tool svg { width: 2.7rem; height: 1.8rem }
.blade { fill: #e4e9ec; stroke: #56636b; stroke-width: 36; stroke-linejoin: round }
.haft { fill: #7a4a26 }
.hole { fill: #7d9fa3; stroke: #a5642a; stroke-width: 70 }

.unaimed { margin-block: -0.35rem }

.finish { display: grid; gap: 0.75rem }
.finish label { display: flex; align-items: center; gap: 0.6rem; margin: 0 }
.finish input { flex: 1; min-width: 0; background: #fffdf7 }

@media (max-width: 860px) and (orientation: portrait), (max-height: 520px) {
  .finish { grid-template-columns: minmax(0, 1fr) 5.5rem; gap: 0.5rem }
  .tool { padding-block: 0.15rem }
}

/* It all fits a phone that's held sideways. If the screen is shorter still, Bake stays at its foot. */
@media (max-height: 520px) and (orientation: landscape) {
  p { font-size: 0.875rem }
  .rack { margin-top: -0.8rem }
  .tool svg { height: 1.2rem }
  .unaimed { margin-block: -0.5rem }
  .finish { position: sticky; bottom: 0; margin-inline: -1rem; padding: 0 1rem 0.25rem; background: var(--paper) }
  .finish > :global(button) { min-height: 2.75rem }
}
