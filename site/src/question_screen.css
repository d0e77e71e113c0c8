hgroup { display: grid; gap: 0.5rem; max-width: 48rem; overflow-wrap: anywhere }
.notes { white-space: pre-line }
