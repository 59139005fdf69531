.year { display: grid; grid-template-columns: repeat(6, minmax(0, 1fr)); gap: 0.5rem; padding: 0; list-style: none }
li { margin: 0 }

a {
  display: flex;
  flex-direction: column;
  gap: 0.2rem;
  height: 100%;
  padding: 0.65rem 0.75rem;
  border: 1px solid var(--border);
  border-radius: var(--radius);
  color: inherit;
  text-decoration: none;
}
a.fished { background: var(--tone-soft) }
a:hover { border-color: var(--ring) }
a[aria-current] { border-color: var(--primary); box-shadow: 0 0 0 1px var(--primary) }

h3 { margin: 0; font-size: inherit }

@media (max-width: 64rem) { .year { grid-template-columns: repeat(4, minmax(0, 1fr)) } }
@media (max-width: 40rem) { .year { grid-template-columns: repeat(2, minmax(0, 1fr)) } }
