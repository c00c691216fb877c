.issued path, .issued rect { stroke: var(--issued); stroke-width: 0.8 }
.issued circle { fill: var(--issued) }
.issued rect { fill: var(--chart-paper) }
.issued :global(.sounding) { fill: var(--issued); font-style: normal; font-weight: 700 }
.struck, .issued .struck { stroke: var(--issued); stroke-width: 1.4 }
