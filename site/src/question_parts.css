.line { display: grid; justify-items: center; text-align: center; overflow-wrap: anywhere }
.line strong { font: 600 2.5rem/1.1 var(--font-heading); font-variant-numeric: lining-nums }
.line small { max-width: 16rem; color: var(--muted-foreground) }

.points { font-weight: 600; font-variant-numeric: tabular-nums; white-space: nowrap; color: var(--muted-foreground) }
.gain { color: var(--gain) }
.loss { color: var(--loss) }
