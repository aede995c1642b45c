h2 { margin: 1.75rem 0 .75rem; padding-bottom: .25rem; border-bottom: 1px solid var(--border); break-after: avoid }
h3 { margin: 0 0 .25rem }
hgroup, article { margin-bottom: 1rem }
article { break-inside: avoid }
dl { display: grid; gap: .25rem; margin: 0 }
dl > div { display: grid; grid-template-columns: 6rem minmax(0, 1fr); gap: 1rem }
dt { color: var(--muted-foreground) }
dd { margin: 0; white-space: pre-line }
