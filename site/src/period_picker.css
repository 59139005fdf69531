.period-picker { display: flex; flex-wrap: wrap; align-items: end; gap: 0.75rem 1.5rem }

.months { display: grid; flex: 1 1 36rem; grid-template-columns: repeat(12, minmax(0, 1fr)); gap: 0.25rem }
.months button { padding-inline: 0 }

.days { display: flex; align-items: end; gap: 0.5rem }

button[aria-pressed=true] { border-color: var(--primary); background: var(--primary); color: var(--primary-foreground) }

.unreadable, .period-picker:has(:invalid) ~ .chosen { display: none }
.period-picker:has(:invalid) ~ .unreadable { display: block }

/* On a phone, each choice is large enough for a thumb. */
@media (max-width: 40rem) {
  .months { grid-template-columns: repeat(6, minmax(0, 1fr)) }
  .days { display: grid; flex: 1; grid-template-columns: repeat(2, minmax(0, 1fr)) }
  .days button { grid-column: 1 / -1 }
  button, input { min-height: 44px }
}
