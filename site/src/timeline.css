ol { margin: 0; padding: 0; list-style: none }
li { position: relative; margin: 0 0 0 0.25rem; padding: 0 0 0.875rem 1.125rem; border-left: 1px solid var(--border); overflow-wrap: anywhere }
li:last-child { padding-bottom: 0; border-color: transparent }
li::before { content: ""; position: absolute; top: 0.375rem; left: -5px; width: 9px; height: 9px; border: 2px solid var(--primary-text); border-radius: 50%; background: var(--primary-text) }
.closes::before { background: var(--card) }
time { color: var(--muted-foreground); font-size: 0.8125rem }
