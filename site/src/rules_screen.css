.steps { gap: 1.75rem; max-width: 40rem; margin: 0; padding: 0; list-style: none; counter-reset: step }
li { display: grid; grid-template-columns: 2.75rem 1fr; gap: 0.25rem 0; margin: 0; counter-increment: step }
li::before { content: counter(step); grid-row: span 2; color: var(--primary-text); font: 600 2.25rem/1 var(--font-heading) }
li > * { margin: 0 }
li > p { color: var(--muted-foreground); font-size: 1rem }
