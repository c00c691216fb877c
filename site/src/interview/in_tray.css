.in-tray {
  display: flex;
  align-items: center;
  gap: 0.4rem;
  margin: 0 -3px 0.65rem;
  padding: 3px;
  overflow-x: auto;
  white-space: nowrap;
}

.in-tray > * { flex: none }
span { margin-inline: 0.3rem; font-size: 0.8125rem }

.sample {
  border: 1px solid color-mix(in srgb, var(--input) 55%, transparent);
  border-radius: 1rem;
  background: none;
  box-shadow: none;
  font-weight: 400;
}

.sample:hover { background: var(--card) }

.sample[aria-pressed="true"] {
  border-color: var(--primary-text);
  background: var(--selected);
  color: var(--primary-text);
}
