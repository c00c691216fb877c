.cards {
  display: grid;
  grid-template-columns: repeat(auto-fill, minmax(16.5rem, 1fr));
  gap: 1rem;
  margin: 0;
  padding: 0;
  list-style: none;
}

/* The cards in a row share their grid lines, so their parts line up. */
.decision {
  display: grid;
  grid-row: span 4;
  grid-template-rows: subgrid;
  gap: 0;
  margin: 0;
  background: var(--card);
  border: 1px solid var(--border);
  border-top: 3px solid var(--action);
  border-radius: var(--radius);
  box-shadow: var(--lift);
}

header {
  display: flex;
  flex-wrap: wrap;
  align-items: center;
  justify-content: space-between;
  gap: 0.1rem;
  padding: 0.7rem 0.9rem;
}

header p { flex-basis: 100%; margin: 0; font-size: 0.8125rem }
h3 { margin: 0; font: 700 1.15rem var(--font-heading) }

dl { display: grid; grid-template-columns: 1fr 1fr; gap: 0.5rem; margin: 0; padding: 0.7rem 0.9rem }
dt, .note { color: var(--muted-foreground); font-size: 0.75rem; font-weight: 400 }
dd { margin: 0 }
.charted, .found { font: 700 1.3rem/1.3 var(--font-heading) }
.found { color: var(--magenta) }

.reason { margin: 0 0.9rem; padding-block: 0.6rem 0.8rem; border-top: 1px solid var(--border) }
.key { margin: 0.6rem 0 0; font-size: 0.8125rem }
