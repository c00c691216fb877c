.action-icon { display: inline-flex; color: var(--action) }

.action-badge {
  display: inline-flex;
  align-items: center;
  gap: 0.35rem;
  padding: 0.15rem 0.6rem;
  border-radius: 1rem;
  background: var(--action-soft);
  color: var(--action);
  font: 600 0.8125rem/1.5 var(--font-sans);
  white-space: nowrap;
}
