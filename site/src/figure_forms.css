.turn { max-width: none; gap: 0.75rem; padding: 1rem; border-radius: var(--radius); background: color-mix(in oklab, var(--primary) 9%, transparent) }
.row { align-items: start }
fieldset { flex: 0 1 auto; min-width: 0 }
fieldset > :global(.field-error) { contain: inline-size }

/* The number always has room for the longest figure, and a unit that doesn't fit goes below it. */
.input { flex-wrap: wrap; row-gap: 0; height: auto; padding-block: 0.1875rem }
.input > input { flex: 1 0 auto; width: 20ch; max-width: 100% }
.input > span { min-width: 0; white-space: normal; overflow-wrap: anywhere }
