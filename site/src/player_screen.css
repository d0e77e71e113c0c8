h1 { margin: 0; overflow-wrap: anywhere }

.split-bar { display: flex; margin: 0; height: 0.75rem; overflow: hidden; border-radius: 0.375rem }
.split-bar > span { background: var(--side, var(--input)) }
.counts { display: flex; justify-content: space-between }

ul { display: grid; gap: 0.5rem; margin: 0; padding: 0; list-style: none }
li { display: flex; justify-content: space-between; gap: 1rem; overflow-wrap: anywhere }

@media (max-width: 56rem) { aside { order: -1 } }
