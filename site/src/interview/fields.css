.hint { margin: 0; color: var(--muted-foreground); font-size: 0.875rem }
.pair { display: grid; grid-template-columns: repeat(2, minmax(0, 1fr)); gap: 0.75rem }
.input input { min-width: 0 }

.choices { display: grid; gap: 2px; margin: 0; padding: 0; border: 0 }

.choice {
  display: grid;
  grid-template-columns: auto 1fr auto;
  align-items: center;
  gap: 0.6rem;
  padding: 0.3rem 0.6rem;
  border-radius: var(--radius);
  line-height: 1.25;
  cursor: pointer;
}

.choice:hover { background: var(--muted) }
.choice:has(:checked) { background: var(--selected) }
.choice small { display: block; color: var(--muted-foreground); font-weight: 400 }
.figure { font-size: 0.8125rem; font-weight: 400; font-variant-numeric: tabular-nums }
