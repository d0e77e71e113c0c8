.sides { display: grid; grid-template-columns: 1fr minmax(30%, auto) 1fr; gap: 0.75rem; align-items: center }

.side {
  height: 4rem;
  border: 1px solid color-mix(in oklab, var(--side) 45%, transparent);
  background: color-mix(in oklab, var(--side) 8%, var(--card));
  color: var(--side);
  font-size: 1.125rem;
  font-weight: 600;
}
.side:enabled:hover { border-color: var(--side) }
.side[aria-pressed=true] { background: var(--side); color: var(--card); opacity: 1 }
.side:disabled:not([aria-pressed=true]) { border: 1px dashed var(--input); background: none; opacity: 0.7; color: var(--muted-foreground); box-shadow: none }

footer { margin: 0; padding: 0; display: flex; flex-wrap: wrap; align-items: center; justify-content: space-between; gap: 0.25rem 1rem; color: var(--muted-foreground); font-size: 0.875rem }
.due time { font-weight: 600 }
.secret { display: flex; align-items: center; gap: 0.375rem }

@media (max-width: 36rem) {
  .sides { grid-template-columns: 1fr 1fr }
  .middle { grid-area: 1 / 1 / 2 / 3 }
  .side { height: 3.25rem }
}
