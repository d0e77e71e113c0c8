.welcome { display: grid; grid-template-columns: repeat(auto-fit, minmax(min(20rem, 100%), 1fr)); gap: 2rem 3rem; align-content: center; align-items: center; max-width: 60rem; min-height: 92dvh; margin-inline: auto; padding: 2rem 1.25rem }
.pitch { display: grid; gap: 1rem }
.pitch p { margin: 0; font-size: 1.0625rem }
.pitch .headline { font: 600 clamp(1.875rem, 5vw, 2.625rem)/1.1 var(--font-heading); letter-spacing: -0.02em }

svg { width: 100%; max-width: 26rem }
path { fill: color-mix(in oklab, var(--side) 18%, transparent) }
line { stroke: var(--foreground); stroke-width: 2.5; stroke-linecap: round }
text { fill: var(--side, var(--foreground)); font-weight: 600; font-size: 15px; text-anchor: middle }
