figure { margin: 0 }
svg { display: block; width: 100%; max-width: 20rem; height: auto; margin-inline: auto }
figcaption { justify-content: center; gap: .25rem .75rem; margin-top: .75rem; font-size: .8125rem }
text { font-size: 12px; text-anchor: middle }
.lawn { fill: light-dark(#e4f0de, #212f23) }
.paving { fill: var(--accent) }
.street { fill: var(--muted-foreground) }
.house { fill: light-dark(#e6d5bd, #4a4033); stroke: light-dark(#b39b78, #776750); stroke-linejoin: round }
.run { color: var(--muted-foreground) }
.run.success { color: var(--success) }
.run.warning { color: var(--warning-mark) }
.run.danger { color: var(--destructive) }
.run line { stroke: currentColor; stroke-width: 5; stroke-linecap: round }
.run circle { fill: var(--card); stroke: currentColor; stroke-width: 2.5 }
.run text { fill: var(--foreground); font-weight: 700 }
