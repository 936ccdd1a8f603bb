.controls {
  grid-area: controls;
  display: flex;
  flex-direction: column;
  gap: 0.75rem;
  padding: 1rem 1.5rem 1.5rem;
}

.tools { display: grid; grid-auto-flow: column; grid-auto-columns: 1fr; gap: 0.5rem }
