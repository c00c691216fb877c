.drafts {
  display: grid;
  grid-template-columns: repeat(auto-fit, minmax(min(21rem, 100%), 1fr));
  gap: 1rem;
}

.alert { margin: 0 0 0.75rem }

header {
  display: flex;
  align-items: center;
  gap: 0.5rem;
  padding: 0.4rem 0.5rem 0.4rem 1rem;
  background: var(--action-soft);
}

h3 { flex: 1; margin: 0; color: var(--action); font: 700 1.05rem var(--font-heading) }

pre {
  margin: 0;
  padding: 1rem;
  border: 0;
  background: none;
  white-space: pre-wrap;
  overflow-wrap: anywhere;
  font: 0.95rem/1.45 var(--font-heading);
}

pre::first-line { font-weight: 700 }

/* A warning goes out by radio telex. */
[data-action="warning"] pre { font: 0.8125rem/1.65 ui-monospace, "Liberation Mono", monospace }
