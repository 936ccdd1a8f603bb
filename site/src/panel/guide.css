.guide {
  grid-area: guide;
  align-self: end;
  display: grid;
  gap: 0.7rem;
  margin: 0 1.5rem 1.25rem;
  padding-top: 1rem;
  border-top: 2px dotted var(--rule);
}

.tip { display: grid; grid-template-columns: 2.5rem 1fr; align-items: center; gap: 0.75rem }
p, details { margin: 0; color: var(--faded-ink); font-size: 0.85rem; line-height: 1.35 }
.line { fill: #fffaf0; stroke: #5b3213; stroke-width: 36; stroke-linecap: round }
details p { margin-block: 0.5rem }
