.chart { flex: none; width: calc(100% - 2rem); max-width: 26rem; margin: 0.4rem auto }
rect { fill: #efb929 }
rect.moved { fill: #4d86f0 }
text { font-size: 11px; fill: var(--muted-foreground) }
.count { text-anchor: middle; fill: var(--ink) }
.axis { stroke: var(--rule) }
.repeat { fill: none; stroke: var(--alarm); stroke-width: 2; stroke-linejoin: round }
.match { text-anchor: end; fill: var(--alarm); font-weight: 700 }
