.withdraw-record { width: 32rem }

/* This keeps Cancel clear of the Confirm button that may be behind it. */
@media (width < 40rem) { .withdraw-record footer { flex-direction: column; align-items: end } }
