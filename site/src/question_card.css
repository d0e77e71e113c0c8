article { display: grid; gap: 0.75rem }
h3 { font-size: 1.5rem; line-height: 1.25; overflow-wrap: anywhere }
h3 a { color: inherit; text-decoration: none }
h3 a:hover { text-decoration: underline }
.notes { color: var(--muted-foreground); white-space: pre-line; overflow-wrap: anywhere }
