/* The edge sets it off from a verdict that has the same color. */
.few-hours { box-shadow: inset 0 0 0 1px var(--warning-mark) }
