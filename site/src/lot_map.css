figure { margin: 0 }
svg { display: block; width: 100%; max-width: 20rem; height: auto; margin-inline: auto }
figcaption { justify-content: center; gap: .25rem .75rem; margin-top: .75rem; font-size: .8125rem }
text { font-size: 12px; text-anchor: middle }
.lawn { fill: color-mix(in srgb, #56a650 17%, var(--card)) }
.paving { fill: var(--accent) }
.street { fill: var(--muted-foreground) }
.house { fill: color-mix(in srgb, #b58748 35%, var(--card)); stroke: color-mix(in srgb, #b58748 80%, var(--card)); stroke-linejoin: round }
.run { color: var(--muted-foreground) }
.run.success { color: var(--success) }
.run.warning { color: var(--warning-mark) }
.run.danger { color: var(--destructive) }
.run line { stroke: currentColor; stroke-width: 5; stroke-linecap: round }
.run circle { fill: var(--card); stroke: currentColor; stroke-width: 2.5 }
.run text { fill: var(--foreground); font-weight: 700 }
