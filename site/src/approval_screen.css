/* Decline's form is on the left. Where there's no room for both, Approve's wraps to the top. */
.consent-forms { display: flex; flex-wrap: wrap-reverse; gap: 1rem }
