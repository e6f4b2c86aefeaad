.report { width: 100%; max-width: 54rem; margin-inline: auto }
article.report { display: grid; grid-template-columns: minmax(0, 1fr); gap: 2.25rem; padding: clamp(1.1rem, 5vw, 3.5rem) }
h1 { font-size: clamp(2rem, 5vw, 2.75rem) }
section { --gap: 1rem; padding-top: 1.75rem; border-top: 1px solid var(--border) }

.totals { display: flex; flex-wrap: wrap; gap: 1rem; margin-block: 0; padding-block: 1rem; border-block: 1px solid var(--border) }
.totals div { display: block; flex: 1 0 auto; min-width: 5.5rem }
.totals + .totals { column-gap: 2rem; border-top: 0 }
.totals + .totals div { flex-grow: 0 }
.totals dt { color: var(--muted-foreground); font-size: .9rem }
.totals dd { margin: 0; font: 600 2rem/1.2 var(--font-serif); color: var(--primary-text) }

.response { --gap: .4rem; padding: 1.1rem 1.25rem; border-radius: var(--radius); background: color-mix(in oklab, var(--primary) 9%, transparent) }
.wraps { padding-block: .2rem; white-space: pre-line }

@media print {
  article.report { padding: 0; border: 0; box-shadow: none }
  h2, h3 { break-after: avoid }
}
