ol { display: grid; gap: 0.625rem; margin: 0; padding: 0; list-style: none }
li { display: flex; align-items: center; gap: 0.625rem }
.name { flex: 1; min-width: 0; overflow-wrap: anywhere }
p { font-size: 0.875rem }
