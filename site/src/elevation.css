svg { display: block; width: 100%; max-width: 26rem; height: auto; border-radius: var(--radius); background: light-dark(#f1f6f8, #1b2226) }
text { fill: var(--muted-foreground); font-size: 11.5px }
.height { fill: var(--foreground); font-size: 13px; font-weight: 600 }
.ground { fill: light-dark(#e6dfce, #332f25) }
.allowed { fill: light-dark(#d9ecd6, #223627); stroke: light-dark(#8fbb8c, #47704e) }
.boundary { stroke: var(--muted-foreground); stroke-dasharray: 6 4 }
.person { fill: light-dark(#9aa7ae, #66747c) }
.fence { fill: light-dark(#8a5a2b, #d2a06a) }
.earlier { fill: none; stroke: var(--foreground); stroke-dasharray: 2 2 }
