.working { display: block; margin: 0; padding: 0.6rem 1rem; font-variant-numeric: tabular-nums }
.working > div { display: flex; justify-content: space-between; gap: 1rem; padding-block: 0.1rem }
dt, dd { margin: 0; color: inherit; font: inherit }
dd { white-space: nowrap }
.total { margin-block: 0.15rem; border-top: 1px solid var(--input); font-weight: 700 }
