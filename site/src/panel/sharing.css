.by-hand { width: min(30rem, 100vw - 1.5rem); background: var(--paper); color: var(--ink) }
.by-hand textarea { word-break: break-all }
.by-hand button { margin-top: 0.75rem }
