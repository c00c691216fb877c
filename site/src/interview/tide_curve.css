.tide-curve { display: block; width: 100%; max-width: 30rem }
.water { fill: var(--sea-shallow) }
.surface { fill: none; stroke: var(--contour); stroke-width: 1.5 }
.level { stroke: var(--chart-ink); stroke-opacity: 0.15 }
.level.datum { stroke-opacity: 1 }
.moment { stroke: var(--magenta); stroke-dasharray: 3 3 }
circle { fill: var(--magenta); stroke: var(--card); stroke-width: 1.5 }
text { font: 10.5px var(--font-sans); fill: var(--muted-foreground); text-anchor: middle }
text.height { text-anchor: end }
