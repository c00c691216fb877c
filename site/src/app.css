main { max-width: 78rem; margin-inline: auto; padding: 1.25rem clamp(0.75rem, 3vw, 2rem) 3rem }

.masthead { margin-bottom: 0.65rem }
.masthead p { margin: 0 }

.office {
  color: var(--magenta);
  font-size: 0.72rem;
  font-weight: 700;
  letter-spacing: 0.16em;
  text-transform: uppercase;
}

h1 { margin: 0.1rem 0 0.2rem; font-size: clamp(1.7rem, 4vw, 2.3rem); line-height: 1.1 }
.lede { color: var(--muted-foreground) }

.desk {
  display: grid;
  grid-template-columns: 27rem minmax(0, 1fr);
  align-items: start;
  gap: 1.5rem;
}

footer {
  margin-top: 2.5rem;
  color: var(--muted-foreground);
  font: italic 0.95rem var(--font-heading);
  text-align: center;
}

@media (width < 58rem) {
  .desk { grid-template-columns: minmax(0, 1fr); gap: 1rem }
}
