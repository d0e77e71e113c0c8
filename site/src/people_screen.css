.actions { flex-wrap: nowrap; justify-content: end; min-height: 2rem }
