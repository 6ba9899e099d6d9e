.scoring { display: grid; grid-template-columns: minmax(0, 25rem) minmax(0, 1fr); align-items: start; gap: 1.25rem 2rem; max-width: 74rem; margin-inline: auto; padding: clamp(.75rem, 3vw, 2rem) }
.scoring > header { display: flex; grid-column: 1 / -1; align-items: center; gap: .5rem }
.scoring > .alert { grid-column: 1 / -1 }
h2, p { margin: 0 }
hgroup { flex: 1; min-width: 0; overflow-wrap: anywhere }
h1 { font-size: 1.5rem }

.pad { display: grid; grid-template-columns: minmax(0, 1fr); gap: .85rem }
.position { display: flex; align-items: center; justify-content: space-between; gap: 1rem; min-height: 4.5rem }
.position h2 { font-size: 3rem; line-height: 1; font-variant-numeric: tabular-nums; letter-spacing: -.02em }
.position h2 small { display: block; font-size: .85rem; font-weight: 500; letter-spacing: 0 }
.position p { text-align: end }
.position p small { display: block }
/* It has room for two lines, so that a long name doesn't move the keys under the rater's thumb. */
.trait { display: flex; align-items: center; justify-content: space-between; gap: 1rem; min-height: 4.5rem; padding: .25rem .9rem; border-radius: var(--radius); background: #23262b; color: #fff; box-shadow: inset 0 0 0 1px #ffffff40 }
.trait h2 { min-width: 0; color: inherit; font-size: 1.8rem; line-height: 1.1; overflow-wrap: anywhere }
.trait small { flex: 0 0 5.5rem; color: inherit; line-height: 1.25; text-align: end }
.trait.color-1 { background: #1d4fb8 }
.trait.color-2 { background: #a3195b }
.trait.color-3 { background: #0b6470 }
.trait.color-4 { background: #6431b5 }
#news { min-height: 1.5em; overflow-wrap: anywhere; text-align: center }

@media (max-width: 50rem) {
  .scoring { grid-template-columns: minmax(0, 1fr); gap: .85rem }
}

@media (width > 50rem) {
  .pad { position: sticky; top: 1rem }
}
