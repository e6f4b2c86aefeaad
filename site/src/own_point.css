.outcome { display: grid; grid-template-columns: auto minmax(0, 1fr); gap: .35rem .6rem; align-items: center; padding: .85rem 1rem; border-radius: var(--radius); background: var(--muted) }
.outcome p { grid-column: 2; white-space: pre-line }
