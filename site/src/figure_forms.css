.turn { max-width: none; gap: 0.75rem; padding: 1rem; border-radius: var(--radius); background: color-mix(in oklab, var(--primary) 9%, transparent) }
.row { align-items: start }
.row > div, fieldset { flex: 0 1 16rem; min-width: 0 }
