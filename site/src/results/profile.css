.profile {
  display: block;
  width: 100%;
  background: var(--chart-paper);
  border-bottom: 1px solid var(--border);
}

.tide { fill: var(--sea-middling); stroke: var(--contour); stroke-width: 0.5 }
.water { fill: var(--sea-shallow) }
.ground { fill: var(--land); stroke: var(--chart-ink) }
.doubt { fill: var(--magenta); fill-opacity: 0.2; stroke: var(--magenta); stroke-dasharray: 2 3 }
.datum { stroke: var(--chart-ink); stroke-dasharray: 8 4 }
.reading { fill: none; stroke: var(--magenta); stroke-width: 2 }
.hull { fill: var(--chart-ink) }
.underwater { fill: var(--chart-ink); fill-opacity: 0.55 }
text { font: 12px var(--font-sans); fill: var(--chart-ink) }

.profile { --margin: var(--success) }
.profile.touches { --margin: var(--destructive) }
path.needed { stroke: var(--margin); stroke-width: 1.5 }

/* The label has an edge of water, since the side of a shoal may pass behind it. */
text.needed {
  fill: var(--margin);
  stroke: var(--sea-shallow);
  stroke-width: 4;
  stroke-linejoin: round;
  paint-order: stroke;
  font-weight: 600;
  text-anchor: end;
}
