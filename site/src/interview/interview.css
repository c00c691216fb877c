.interview {
  list-style: none;
  margin: 0;
  padding: 0;
  background: var(--card);
  border: 1px solid var(--border);
  border-radius: var(--radius);
  box-shadow: var(--lift);
}

li + li { border-top: 1px solid var(--border) }
h2 { margin: 0; font-size: 1rem }

h2 button {
  display: flex;
  align-items: center;
  gap: 0.65rem;
  width: 100%;
  padding: 0.65rem 0.9rem;
  text-align: start;
}

h2 button:hover .words { color: var(--primary-text) }

.step {
  flex: none;
  display: grid;
  place-items: center;
  width: 1.5rem;
  height: 1.5rem;
  border: 1px solid var(--input);
  border-radius: 50%;
  font: 600 0.75rem var(--font-sans);
}

.step.done {
  background: var(--primary);
  border-color: var(--primary);
  color: var(--primary-foreground);
}

.words { font: 600 1rem var(--font-heading); letter-spacing: 0; white-space: nowrap }
.answer { flex: 1; font: 0.8125rem var(--font-sans); letter-spacing: 0; text-align: end }

form { display: grid; gap: 0.75rem; padding: 0.15rem 0.9rem 0.9rem }
.problem { margin: 0; font-size: 0.875rem }
.next { justify-self: end }
