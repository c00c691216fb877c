.chart-table {
  container-type: inline-size;
  overflow: hidden;
  background: var(--chart-paper);
  border: 1px solid var(--border);
  border-radius: var(--radius);
  box-shadow: var(--lift);
}

.chart-table :global([role="tablist"]) { padding-inline: 1rem }
.chart-table :global([role="tabpanel"]) { margin: 0; padding: 0 }
.chart { display: block; max-width: 100%; height: auto; cursor: crosshair; user-select: none }

.pin { fill: none; stroke: var(--magenta); stroke-width: 2 }
.pin .halo { fill: var(--magenta); fill-opacity: 0.16; stroke: none }

.caption {
  display: flex;
  align-items: center;
  min-height: 2.75rem;
  margin: 0;
  padding: 0.2rem 8rem 0.4rem 1.25rem;
  color: var(--muted-foreground);
  font-size: 0.8125rem;
}

/* The zoom buttons go beside the caption, where they hide no soundings. */
.chart-table :global(.zoomable-buttons) { inset: 100% 0.75rem auto auto; margin-top: 0.25rem }

/* The verdict floats over the foot of a large chart, which has room for them beside its tabs. */
@container (width >= 41rem) {
  .chart-table :global(.zoomable-buttons) { inset: auto 0.75rem 100% auto; margin: 0 0 0.2rem }
  .caption { padding-right: 1.25rem }
}

@media (width < 58rem) {
  .chart-table { order: -1 }
}

@media (width < 36rem) {
  .word { display: none }
  .pin > * { scale: 1.8 }
  .caption { padding-left: 0.75rem; font-size: 0.75rem }
}
