.tiles { display: grid; gap: .75rem; padding: 0; list-style: none }
.tiles li { margin: 0 }
.card { display: flex; align-items: center; justify-content: space-between; gap: 1rem; color: inherit; text-decoration: none }
.card:hover { background: var(--muted) }
.card strong { font-family: var(--font-heading); font-size: 1.125rem }
.card small { display: block; color: var(--muted-foreground) }
