.chart-table {
  overflow: hidden;
  background: var(--chart-paper);
  border: 1px solid var(--border);
  border-radius: var(--radius);
  box-shadow: var(--lift);
}

.chart-table :global([role="tablist"]) { padding-inline: 1rem }
.chart-table :global([role="tabpanel"]) { margin: 0; padding: 0 }
.chart { display: block; width: 100%; cursor: crosshair; user-select: none }
.caption { margin: 0; padding: 0.2rem 1.25rem 0.6rem; color: var(--muted-foreground); font-size: 0.8125rem }

.pin { fill: none; stroke: var(--magenta); stroke-width: 2 }
.pin .halo { fill: var(--magenta); fill-opacity: 0.16; stroke: none }

@media (width < 58rem) {
  .chart-table { order: -1 }
}

/* The zoom buttons are lifted clear of the chart's imprint. */
.chart-table :global(.zoomable-buttons) { inset: auto 4% 5.5% auto }
