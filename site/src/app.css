.notice { display: grid; justify-items: center; gap: 1rem; padding: 12vh 1rem; text-align: center }
.notice > * { margin: 0 }
.notice > :global(svg) { width: 2.5rem; height: 2.5rem; color: var(--primary-text) }
