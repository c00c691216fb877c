.open-sea { fill: var(--sea-open) }
.layer { stroke: var(--contour); stroke-width: 0.6; stroke-linejoin: round; fill-rule: evenodd }
.layer[data-tint="deep"] { fill: var(--sea-deep); stroke-opacity: 0.5 }
.layer[data-tint="middling"] { fill: var(--sea-middling) }
.layer[data-tint="shallow"] { fill: var(--sea-shallow) }
.layer[data-tint="shallowest"] { fill: var(--sea-shallowest) }
.layer[data-tint="drying"] { fill: var(--drying) }
.layer[data-tint="land"] { fill: var(--land); stroke: var(--chart-ink); stroke-width: 1.1 }
.layer[data-tint="hill"] { fill: #a8761e14; stroke: #a8761e55 }

.sounding { font: italic 12.5px var(--font-sans); fill: var(--chart-ink); text-anchor: middle }
.part { font-size: 0.74em }
.dries { text-decoration: underline }

.name { font: 13px var(--font-heading); fill: var(--chart-ink); text-anchor: middle }

.name:not([data-kind="water"]) {
  paint-order: stroke;
  stroke: var(--land);
  stroke-width: 3;
  stroke-linejoin: round;
}

.name[data-kind="town"] { font-weight: 700; font-size: 14px }
.name[data-kind="water"] { font-style: italic; letter-spacing: 0.05em }
