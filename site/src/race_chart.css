.plot { position: relative; height: 17rem; margin: 1.5rem 0 0 2.5rem }
.ticks, svg { position: absolute; inset: 0; width: 100%; height: 100%; overflow: visible }
.ticks { display: flex; flex-direction: column; justify-content: space-between }
.ticks > div { position: relative; border-top: 1px solid var(--border) }
.ticks > .zero { border-color: var(--input) }
.tick { position: absolute; right: calc(100% + 0.5rem); translate: 0 -55% }
.tick, .ends { color: var(--muted-foreground); font-size: 0.8125rem }
.ends { display: flex; justify-content: space-between; margin: 0.375rem 0 0 2.5rem; max-width: none }

polyline { fill: none; stroke: var(--series); stroke-width: 2; stroke-linejoin: round; stroke-linecap: round; vector-effect: non-scaling-stroke }
polyline.mine { stroke-width: 4 }
.series-0 { --series: var(--input); stroke-width: 1; opacity: 0.6 }
.series-1 { --series: var(--chart-1) }
.series-2 { --series: var(--chart-2) }
.series-3 { --series: var(--chart-3) }
.series-4 { --series: light-dark(#8b4bc9, #c39cf0) }
.series-5 { --series: light-dark(#8f8400, #d6ca4d) }
.series-6 { --series: light-dark(#c2337a, #f291c0) }

.legend { display: flex; flex-wrap: wrap; gap: 0.375rem 1.25rem; margin: 0.75rem 0 0; padding: 0; list-style: none }
.legend li { display: flex; align-items: center; gap: 0.375rem; margin: 0; overflow-wrap: anywhere }
.legend li::before { content: ""; flex: none; width: 1rem; height: 4px; border-radius: 2px; background: var(--series) }
