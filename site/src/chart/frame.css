.paper { fill: var(--chart-paper); fill-rule: evenodd }
.neatline { fill: none; stroke: var(--chart-ink); stroke-width: 4 }
.graduation { fill: none; stroke: var(--chart-paper); stroke-width: 2.4; stroke-dasharray: 40 }
.grid { stroke: var(--chart-ink); stroke-width: 0.5; stroke-opacity: 0.3 }
.degrees { font: 11px var(--font-sans); fill: var(--chart-ink); text-anchor: middle }
.imprint { font: 12px var(--font-heading); fill: var(--chart-ink) }
.imprint.right { text-anchor: end; font-style: italic }

.larger-chart rect { fill: none; stroke: var(--magenta); stroke-width: 0.9; stroke-opacity: 0.7 }
.larger-chart text { font: 700 10.5px var(--font-sans); fill: var(--magenta) }

.rose { fill: none; stroke: var(--magenta); stroke-width: 0.8; opacity: 0.5 }
.rose .north { fill: var(--magenta) }
