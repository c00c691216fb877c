.tools, .alert, .empty { margin: 0 0 0.75rem; outline: none }

.items {
  display: grid;
  grid-template-columns: repeat(auto-fill, minmax(min(21rem, 100%), 1fr));
  gap: 1rem;
  margin-bottom: 0.75rem;
}

.record header, .cancellation {
  display: flex;
  flex-wrap: wrap;
  align-items: center;
  gap: 0.1rem 0.5rem;
  padding: 0.4rem 0.5rem 0.5rem 1rem;
  border-bottom: 1px solid var(--border);
}

h3 { flex: 1; margin: 0; font: 700 1.05rem var(--font-heading) }

header p {
  display: flex;
  flex-basis: 100%;
  flex-wrap: wrap;
  align-items: center;
  gap: 0.1rem 0.5rem;
  min-height: 1.75rem;
  margin: 0;
  font-size: 0.8125rem;
}

/* A bulletin may hold any number of Notices. */
pre {
  max-height: 22rem;
  margin: 0;
  padding: 1rem;
  overflow-y: auto;
  border: 0;
  background: none;
  white-space: pre-wrap;
  overflow-wrap: anywhere;
  font: 0.875rem/1.45 var(--font-heading);
}

pre::first-line { font-weight: 700 }

[data-kind="warning"] pre, .cancellation {
  font: 0.8125rem/1.65 ui-monospace, "Liberation Mono", monospace;
}

.cancellation p { flex: 1; margin: 0; font-weight: 700 }
.cancellation :global(button) { font-family: var(--font-sans) }
