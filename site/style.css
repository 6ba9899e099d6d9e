@import "stet/look";

@palette { color: #2f7040; gray: warm }

:root {
  --radius: 10px;
  --font-size: 15px;
  --font-heading: "Iowan Old Style", "Palatino Linotype", Palatino, Charter, Georgia, serif;
  --background: light-dark(#fbfaf4, #171914);
  --grass: light-dark(#3f9150, #4fae63);
  --straw: light-dark(#cf8a2d, #c98a35);
}

main.flow { max-width: 74rem }
h1 { font-size: clamp(1.55rem, 3.4vw, 2.15rem); line-height: 1.15; text-wrap: balance }
h2 { font-size: 1.25rem }
hgroup { min-width: 0; overflow-wrap: anywhere }
hgroup p, p.muted { max-width: 46rem }

.brand { font-family: var(--font-heading); font-size: 1.1rem }
.eyebrow { color: var(--primary-text); font-size: .8rem; font-weight: 600; letter-spacing: .06em; text-transform: uppercase }

.sample-note { max-width: none; padding: .4rem .8rem; border-radius: var(--radius); background: color-mix(in oklab, var(--grass) 12%, transparent); font-size: .9rem }
a.grass { color: inherit; font-weight: 600 }

/* A figure above the middle is green, and one below it is the color of straw. */
.lead {
  display: inline-block;
  min-width: 3.1rem;
  padding: .15rem .4rem;
  border-radius: 6px;
  background: color-mix(in oklab, var(--grass) var(--strength), transparent);
  font-variant-numeric: tabular-nums;
  text-align: center;
}
.lead.below { background: color-mix(in oklab, var(--straw) var(--strength), transparent) }
.lead.unknown { background: none; color: var(--muted-foreground) }

/* The scale runs from dead straw to deep green. */
.score-1 { --turf: #8a5a2b; --on-turf: #fff }
.score-2 { --turf: #bd8a45; --on-turf: #1f1a0e }
.score-3 { --turf: #d9b469; --on-turf: #1f1a0e }
.score-4 { --turf: #e2d58a; --on-turf: #1f1a0e }
.score-5 { --turf: #c8d585; --on-turf: #16200f }
.score-6 { --turf: #9dc672; --on-turf: #16200f }
.score-7 { --turf: #6cae5c; --on-turf: #101a0c }
.score-8 { --turf: #37823f; --on-turf: #fff }
.score-9 { --turf: #1b5e33; --on-turf: #fff }

.field-map { display: grid; grid-template-columns: repeat(var(--columns), minmax(var(--least-width, 34px), 8.5rem)); gap: 4px; margin: -4px; padding: 4px; overflow-x: auto }
.field-map.roomy { --least-width: 5.5rem }
.tile { display: grid; width: 100%; min-height: clamp(2.7rem, 5.4vw, 4.2rem); align-content: center; padding: 2px; overflow: hidden; border: 1px solid light-dark(#0000001a, #ffffff1a); border-radius: 6px; line-height: 1.25; text-align: center; text-decoration: none }
.tile small { overflow: hidden; color: inherit; font-size: .72rem; text-overflow: ellipsis; white-space: nowrap }
.tile b { min-height: 1.25em; font-size: clamp(.85rem, 1.6vw, 1.2rem) }
.tile[aria-current="true"] { box-shadow: 0 0 0 1px var(--background), 0 0 0 3px var(--foreground) }

.shell > header > .actions { display: flex; align-items: center; gap: .5rem; min-width: 0 }
.trial-menu { flex: 0 1 auto; min-width: 0; max-width: 13rem }
.trial-menu span { overflow: hidden; text-overflow: ellipsis; white-space: nowrap }

@media (max-width: 75rem) {
  .brand span { position: absolute; width: 1px; overflow: hidden; clip-path: inset(50%) }
}

@media (40rem < width <= 60rem) {
  .shell > header > nav svg { display: none }
}

/* On a phone each row is a card, and its figures sit four abreast under their labels. */
@media (max-width: 40rem) {
  .figures tbody tr { display: flex; flex-flow: row wrap; gap: .35rem 0 }
  .figures tbody td:not(.wide-only) { display: grid; padding: 0; min-width: 0; flex: 0 0 25%; grid-template-columns: auto; justify-items: start; gap: .1rem }
  .figures tbody td::before { width: auto; margin: 0; padding: 0 }
  .figures tbody tr td.title { flex-basis: 100% }
  .figures tbody tr td.half { flex-basis: 50%; text-wrap: balance }
}
