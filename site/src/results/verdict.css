.verdict {
  position: sticky;
  bottom: 0.5rem;
  z-index: 2;
  display: flex;
  align-items: center;
  gap: 1rem;
  margin-top: 1rem;
  padding: 0.55rem 1rem;
  background: var(--action-soft, var(--card));
  border: 1px solid var(--action, var(--input));
  border-radius: var(--radius);
  box-shadow: 0 4px 20px #00000022;
}

.verdict > :global(.action-icon) { font-size: 1.75rem }
[role="status"] { flex: 1; display: flex; flex-wrap: wrap; align-items: baseline; gap: 0 1rem }
strong { color: var(--action, inherit); font: 700 1.35rem/1.3 var(--font-heading) }
p { margin: 0 }
button { flex: none }

/* However many cautions there are, the bar leaves room for the questions. */
[role="status"]:has(.caution) { max-height: 30vh; overflow-y: auto }

.caution {
  flex-basis: 100%;
  display: flex;
  align-items: center;
  gap: 0.4rem;
  font-size: 0.8125rem;
  font-weight: 600;
}

@media (width < 40rem) {
  .verdict { gap: 0.6rem; padding-inline: 0.7rem }
  .verdict > :global(.action-icon) { display: none }
  strong { font-size: 1.05rem }
  p, .caution { font-size: 0.75rem }
}
