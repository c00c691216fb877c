.what-if { display: grid; grid-template-columns: repeat(2, minmax(0, 1fr)); gap: 1rem }
.trial { display: flex; flex-direction: column; gap: 0.9rem; padding: 0.9rem 1rem }

header {
  display: flex;
  align-items: center;
  justify-content: space-between;
  gap: 0.5rem;
  min-height: 2rem;
}

h3 { margin: 0; font: 1.15rem var(--font-heading) }
h3 b { color: var(--magenta); font-weight: 700 }
input { display: block; width: 100%; margin: 0 }
p { margin: 0; color: var(--muted-foreground); font-size: 0.8125rem }

/* The bars are set in by half of the slider's thumb, so that their needles line up with it. */
.ends, .rung { margin-inline: 8px }
.ends { display: flex; justify-content: space-between }

.rung { display: grid; grid-template-columns: 1fr auto; align-items: center; gap: 0.3rem }
h4 { margin: 0; font: 700 1rem var(--font-heading) }
.bar, .limits { grid-column: 1 / -1 }
.bar { position: relative; height: 0.9rem }

/* Each band runs on to the end of its bar, underneath the next. */
.band { position: absolute; inset: 0; background: var(--action-fill) }
.band + .band { border-left: 2px solid var(--card) }

.needle {
  position: absolute;
  inset-block: -4px;
  width: 3px;
  translate: -50%;
  background: var(--foreground);
  outline: 1px solid var(--card);
}

@media (width < 58rem) {
  .what-if { grid-template-columns: minmax(0, 1fr) }
}
