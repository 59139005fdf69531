/* This lies over the card's own link. */
.around-now {
  position: relative;
  z-index: 2;
  display: grid;
  margin-top: 1rem;
  padding: 0.5rem 0.75rem;
  border: 1px solid var(--border);
  border-radius: var(--radius);
  color: inherit;
  text-decoration: none;
}
.around-now:hover { border-color: var(--ring); background: var(--muted) }
