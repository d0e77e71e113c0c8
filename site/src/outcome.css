.verdict { font-size: 1.0625rem }
.setter { color: var(--muted-foreground) }

.camps { display: grid; grid-template-columns: 1fr minmax(24%, auto) 1fr; gap: 0.75rem }
.middle { display: grid; align-content: center; justify-items: center; gap: 0.375rem }

.camp { display: grid; align-content: start; gap: 0.5rem; min-width: 0; padding: 0.75rem; border-radius: var(--radius); background: color-mix(in oklab, var(--side) 7%, transparent) }
.won { box-shadow: inset 0 0 0 2px var(--side) }
.heading { color: var(--side); font-weight: 600 }
ul { display: grid; gap: 0.375rem; margin: 0; padding: 0; list-style: none }
li { display: flex; align-items: center; gap: 0.5rem }
.name { flex: 1; min-width: 0; overflow-wrap: anywhere }

@media (max-width: 36rem) {
  .camps { grid-template-columns: 1fr 1fr; gap: 0.5rem }
  .middle { grid-area: 1 / 1 / 2 / 3 }
  li > :global(.avatar) { display: none }
}
