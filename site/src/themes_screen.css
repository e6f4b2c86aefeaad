.theme-row { flex: 1; padding-block: .4rem }
.theme-row a { font: 600 1.2rem var(--font-serif) }
