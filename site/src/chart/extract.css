.extract { display: block; width: 100%; border-block: 1px solid var(--border) }
.compared { fill: none; stroke: var(--chart-ink); stroke-width: 0.8; stroke-dasharray: 2 1.5 }
.found path { stroke: var(--magenta) }
.found circle { fill: var(--magenta) }
.found :global(.sounding) { fill: var(--chart-paper); font-weight: 700 }
