.bait-chart { display: grid; gap: 1.1rem; margin: 0; padding: 0; list-style: none }

li {
  display: grid;
  grid-template-columns: auto 1fr auto;
  align-items: baseline;
  gap: 0.2rem 0.75rem;
  margin: 0;
}

.badge { margin-inline-start: 0.5rem; background: var(--tone-soft); color: var(--tone-ink) }
.rate { grid-column: 3; font-size: 1.15rem; font-weight: 600; font-variant-numeric: tabular-nums }

.track { position: relative; grid-column: 1 / -1; height: 1.5rem; border-radius: 4px; background: var(--muted) }
.bar, .outline { position: absolute; min-width: 2px; height: 100%; border-radius: inherit }
.outline { border: 1px dashed var(--input) }
.bar { background: light-dark(#8ba3ad, #5f7782) }
.leader .bar { background: var(--tone-mark) }

.dot {
  position: absolute;
  top: 50%;
  width: 0.6rem;
  height: 0.6rem;
  border: 1.5px solid var(--muted-foreground);
  border-radius: 50%;
  background: var(--card);
  translate: -50% -50%;
}
.dot:hover { background: var(--foreground) }

.mini { gap: 0.6rem }
.mini .rate { font-size: inherit; font-weight: inherit }
.mini .track { height: 0.5rem }

@media (prefers-reduced-motion: no-preference) {
  .bar { transition: width 0.35s ease, background-color 0.35s }
}

@media (max-width: 40rem) {
  small { grid-area: 2 / 1 / auto / -1 }
}
