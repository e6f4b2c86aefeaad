.desk-nav { display: flex; gap: 1.5rem; overflow-x: auto; border-bottom: 1px solid var(--border) }
.desk-nav a { padding: .6rem 0; border-bottom: 3px solid transparent; color: var(--muted-foreground); font-weight: 600; white-space: nowrap; text-decoration: none }
.desk-nav a:hover { color: var(--foreground) }
.desk-nav a[aria-current] { border-color: var(--primary-text); color: var(--foreground) }
