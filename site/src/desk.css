.desk-nav { display: flex; flex-wrap: wrap; gap: 0 clamp(.75rem, 3vw, 1.5rem); margin-bottom: .5rem; overflow-x: auto; border-bottom: 1px solid var(--border) }
.desk-nav a { padding: .6rem 0; border-bottom: 3px solid transparent; color: var(--muted-foreground); font-weight: 600; white-space: nowrap; text-decoration: none }
.desk-nav a:hover { color: var(--foreground) }
.desk-nav a[aria-current] { border-color: var(--primary-text); color: var(--foreground) }

.desk-heading { justify-content: space-between; gap: 1rem 2rem }
.desk-heading h1 { margin-bottom: .4rem }
.meters { display: flex; gap: 1.5rem }
.meter { display: grid; gap: .2rem; width: 10rem }
.meter progress { width: 100% }
