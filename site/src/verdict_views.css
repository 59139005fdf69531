.verdict {
  display: flex;
  align-items: flex-start;
  gap: 1rem;
  padding: 1.1rem 1.25rem;
  border-radius: var(--radius);
  background: var(--tone-soft);
}

.seal {
  display: grid;
  flex: none;
  place-items: center;
  width: 2.75rem;
  height: 2.75rem;
  border-radius: 50%;
  background: var(--tone-ink);
  color: var(--background);
}
.seal :global(svg) { width: 1.5rem; height: 1.5rem }

p { margin: 0 }
.kind { color: var(--tone-ink); font-weight: 600 }
.headline { font: 600 1.75rem/1.3 var(--font-heading) }
.title { display: flex; flex-wrap: wrap; align-items: center; column-gap: 0.75rem }
.period { color: var(--muted-foreground) }

.verdict-line { overflow-wrap: anywhere }
.verdict-line strong { color: var(--tone-ink) }
