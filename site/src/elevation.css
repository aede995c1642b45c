svg { display: block; width: 100%; max-width: 26rem; height: auto; border-radius: var(--radius); background: color-mix(in srgb, #5b9bbd 9%, var(--card)) }
text { fill: var(--muted-foreground); font-size: 11.5px }
.height { fill: var(--foreground); font-size: 13px; font-weight: 600 }
.ground { fill: color-mix(in srgb, #a88b4a 27%, var(--card)) }
.allowed { fill: color-mix(in srgb, #56a650 24%, var(--card)) }
.boundary { stroke: var(--muted-foreground); stroke-dasharray: 6 4 }
.person { fill: #85929a }
.fence { fill: #a06c38 }
.earlier { fill: none; stroke: var(--foreground); stroke-dasharray: 2 2 }
