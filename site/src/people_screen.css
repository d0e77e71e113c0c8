.actions { flex-wrap: nowrap; justify-content: end; min-height: 2rem }
.badges { display: flex; flex-wrap: wrap; gap: 0.25rem }
.badges > .badge { max-width: 100% }
