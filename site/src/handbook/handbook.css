.handbook { display: grid; grid-template-columns: repeat(2, minmax(0, 1fr)); gap: 0 1rem }
.rules { margin: 0; padding: 0; list-style: none }

li {
  display: grid;
  grid-template-columns: 1rem 1fr auto;
  align-items: start;
  gap: 0.6rem;
  margin: 0;
  padding: 0.5rem 0.9rem;
}

li + li { border-top: 1px solid var(--border) }
li.applied { box-shadow: inset 3px 0 var(--action) }
small { display: block; color: var(--action); font-weight: 600 }

/* The table's usual padding would push its last column out of half a window. */
.panel :global(th), .panel :global(td) { padding-inline: 0.6rem }

h3 { margin: 1.25rem 0 0.25rem; font: 700 1.05rem var(--font-heading) }
h3 + p { margin: 0; color: var(--muted-foreground) }

@media (width < 68rem) {
  .handbook { grid-template-columns: minmax(0, 1fr) }
}

@media (width < 30rem) {
  li { grid-template-columns: 1rem 1fr; row-gap: 0.25rem }
  li > :global(.action-badge) { grid-column: 2; justify-self: start }
}
