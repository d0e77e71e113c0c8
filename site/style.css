@import "stet/look";

/* Ledger ink on warm paper. A view's own styles are in the .css file beside it. */
@palette { color: #1f4a7c; gray: warm }

:root {
  --font-heading: "Iowan Old Style", Charter, "Palatino Linotype", Georgia, "Liberation Serif", serif;
  --radius: 0.5rem;

  /* The two sides are blue and orange, since green and red are kept for points. */
  --over: light-dark(#1d5fa8, #86b9f5);
  --under: light-dark(#a3500a, #f2ad6b);
  --gain: light-dark(#17703a, #6fd394);
  --loss: light-dark(#b3261e, #f59a93);
}

h1 { font-size: 2rem }
h2 { font-size: 1.3125rem }
h2, h3 { font-family: var(--font-heading) }

/* Cards space what's in them by gaps. */
.card :is(h2, h3, p) { margin-block: 0 }
aside .card { display: grid; gap: 0.875rem }

.brand { font-family: var(--font-heading); font-size: 1.25rem; white-space: nowrap }

/* The name is all that shrinks in the header, so that "Sign out" stays in the window. */
.shell > header > .row { flex: 1 1 0; flex-wrap: nowrap; justify-content: end; min-width: 0 }
.shell > header > .row > button, .me > .avatar { flex: none }
.me { display: flex; align-items: center; gap: 0.5rem; min-width: 0; color: inherit; text-decoration: none }
.me > .wide-only { overflow: hidden; text-overflow: ellipsis; white-space: nowrap }

/* Here the links are still in the header, and a quizmaster's don't fit with their icons. */
@media (48rem < width < 56rem) { .shell > header > nav svg { display: none } }

/* These may have a name in them that's longer than a line. */
main :is(p, dd) { overflow-wrap: anywhere }

/* A toast may list many addresses, each longer than a line. */
.toast { max-height: 60dvh; align-items: safe center; overflow-y: auto; overflow-wrap: anywhere }

.alert { max-width: none }
.stats { margin-bottom: 2rem }
.form-card { max-width: 32rem }

.lobby { padding-top: 12vh }
:is(.lobby, .welcome) .brand { display: flex; align-items: center; gap: 0.5rem; color: var(--primary-text); font-weight: 600; text-decoration: none }

.sign-in { width: 100%; max-width: 24rem; margin-inline: auto }
.signed-out { visibility: hidden }
.sign-in-again { width: 26rem; border: 0; background: none; box-shadow: none }
.sign-in-again[open] { display: grid; gap: 1rem }
.sign-in-again > .row { order: -1 }
.sign-in-again::backdrop { background: var(--background) }
fieldset[name=code] { display: contents }

.over { --side: var(--over) }
.under { --side: var(--under) }
.badge:is(.over, .under) { background: color-mix(in oklab, var(--side) 11%, transparent); color: var(--side) }
.eyebrow { display: flex; flex-wrap: wrap; align-items: center; gap: 0.25rem 0.625rem; color: var(--muted-foreground); font-size: 0.875rem }
.with-aside { display: grid; grid-template-columns: minmax(0, 1fr) 19rem; gap: 2rem; align-items: start }
.with-aside > * { display: grid; grid-template-columns: minmax(0, 1fr); gap: 1.25rem }
@media (max-width: 56rem) { .with-aside { grid-template-columns: minmax(0, 1fr) } }

a.name { color: inherit; text-decoration: none }
a.name:hover, a:hover > .name { text-decoration: underline }
.person { display: inline-flex; align-items: center; gap: 0.625rem; color: inherit; text-decoration: none }
tr:has(.is-me) { --row-background: color-mix(in oklab, var(--primary) 7%, var(--background)) }
.board .rank { color: var(--muted-foreground) }
td.wraps, td.wraps * { white-space: normal; overflow-wrap: anywhere }

/* On a phone, the standings stay a table, and have to fit without scrolling sideways. */
@media (max-width: 40rem) {
  .stats { grid-template-columns: repeat(3, 1fr); gap: 0.75rem }
  .stats dt + dd { font-size: 1.25rem }
  .board table { table-layout: auto; min-width: 0 !important }
  .board :is(col, th) { width: auto !important }
  .board :is(th, td) { padding-inline: 0.25rem; white-space: normal }
  .board .avatar { display: none }
  .board .name { overflow-wrap: anywhere }
}
