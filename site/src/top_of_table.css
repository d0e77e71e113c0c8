ol { display: grid; gap: 0.5rem; margin: 0; padding: 0; list-style: none }
li { display: flex; gap: 0.625rem }
.rank { width: 1.25rem; color: var(--muted-foreground) }
.name { flex: 1; min-width: 0; overflow-wrap: anywhere }
.mine .name { font-weight: 600 }
