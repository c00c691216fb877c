@import "stet/look";

@palette { color: #17466e; gray: warm }

:root {
  --radius: 6px;
  --lift: 0 1px 2px #0000000d, 0 4px 14px #0000000d;
  --font-heading: "Iowan Old Style", "Palatino Linotype", Palatino, Georgia, "Liberation Serif", serif;

  /* These follow a paper chart by day, and a ship's dimmed screen by night. */
  --chart-paper: light-dark(#fffdf7, #171c22);
  --chart-ink: light-dark(#26313a, #bcc8d1);
  --contour: light-dark(#5d8aa6, #4f7c9b);
  --sea-open: light-dark(#fffefb, #0d141b);
  --sea-deep: light-dark(#f7fbfb, #0f1a24);
  --sea-middling: light-dark(#e6f3f8, #122333);
  --sea-shallow: light-dark(#cbe6f4, #163149);
  --sea-shallowest: light-dark(#a9d5ee, #1c4163);
  --drying: light-dark(#b9cfa0, #31503a);
  --land: light-dark(#f5e3ab, #443c26);
  --magenta: light-dark(#b5177e, #f582c9);
  --issued: light-dark(#0b6b35, #74dc9c);
}

html, body { background: light-dark(#f6f2e8, #100f0d) }

[data-action="warning"] {
  --action: light-dark(#b3261e, #ff9188);
  --action-soft: light-dark(#fdeae6, #3b1c1b);
  --action-fill: #d5453a;
}

[data-action="correction"] {
  --action: light-dark(#8a5200, #f3bb5c);
  --action-soft: light-dark(#fdf0d0, #362a12);
  --action-fill: #eeb43f;
}

[data-action="next_edition"] {
  --action: light-dark(#1d6460, #7fd0c7);
  --action-soft: light-dark(#e1f2ee, #14302e);
  --action-fill: light-dark(#a5d3cb, #3b7d77);
}

/* Whatever takes the focus is scrolled clear of the verdict, which floats at the window's foot. */
html { scroll-padding-block: 1rem 7rem }

.toasts { --toasts-inset: auto 1rem 5.5rem auto }

.part { margin-top: 2.5rem; outline: none }
.part > h2 { margin: 0 0 0.75rem; font: 700 1.5rem var(--font-heading) }
.part > h2 + p { max-width: 48rem; margin: -0.5rem 0 0.9rem; color: var(--muted-foreground) }

.panel {
  overflow: hidden;
  background: var(--card);
  border: 1px solid var(--border);
  border-radius: var(--radius);
  box-shadow: var(--lift);
}
