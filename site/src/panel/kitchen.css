p { margin: 0 }
small { color: var(--faded-ink); font-size: 0.85rem }
.refusal { color: #a81d0e; font-size: 0.85rem; font-weight: 700 }

.finish { display: grid; gap: 0.75rem }
.finish label { grid-template-columns: auto minmax(0, 1fr); align-items: center; gap: 0.6rem; margin: 0 }
.finish input { background: #fffdf7 }

@media (max-width: 860px) and (orientation: portrait) {
  .finish { grid-template-columns: minmax(0, 1fr) 5.5rem; gap: 0.5rem }
}
