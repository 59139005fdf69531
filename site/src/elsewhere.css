.elsewhere { grid-column: 1 / -1; max-width: none; margin: 0; font-size: 0.85rem; text-wrap: wrap }

/* This is quieter than the bar's own mark, so that the two aren't confused. */
.elsewhere :global(.few-hours) { background: none; box-shadow: inset 0 0 0 1px var(--border) }

.untried-bait { overflow-wrap: anywhere }
