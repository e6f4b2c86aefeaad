.outcome { display: grid; grid-template-columns: auto minmax(0, 1fr); gap: .35rem .6rem; align-items: center; padding: .85rem 1rem; border-radius: var(--radius); background: var(--muted) }
.outcome p { grid-column: 2; white-space: pre-line }
.withdraw-record { width: 32rem }

/* This keeps Cancel clear of the Confirm button that may be behind it. */
@media (width < 40rem) { .withdraw-record footer { flex-direction: column; align-items: end } }
