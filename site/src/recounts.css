.recounts { display: grid; grid-template-columns: minmax(0, 1fr) 25rem; gap: 1rem }
.recounts > * { align-content: start }

.choices { max-height: 28rem; overflow: auto; border: 0; box-shadow: none }
.choices :global([role=tab]) {
  display: flex;
  flex: none;
  flex-wrap: wrap;
  justify-content: space-between;
  gap: 0.15rem 0.75rem;
  height: auto;
  padding: 0.55rem 0.65rem;
  text-align: start;
  white-space: normal;
  overflow-wrap: anywhere;
}
.badge { height: auto; max-width: 100%; white-space: normal }
.choices :global([aria-selected=true]) { background: var(--selected) }

.untried { max-width: none; padding-top: 0.75rem; border-top: 1px solid var(--border) }

/* On a narrow screen the choices scroll sideways above the chart, so that both are in view. */
@media (max-width: 56rem) {
  .recounts { grid-template-columns: minmax(0, 1fr) }
  .picker { order: -1 }
  .choices { display: flex; flex-direction: row }
  .choices :global([role=tab]) { flex-direction: column; align-items: flex-start; max-width: 80%; border: 0; box-shadow: none }
}
