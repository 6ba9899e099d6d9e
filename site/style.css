@import "stet/look";

@palette { color: #2f7040; gray: warm }

:root {
  --radius: 10px;
  --font-size: 15px;
  --font-heading: "Iowan Old Style", "Palatino Linotype", Palatino, Charter, Georgia, serif;
  --background: light-dark(#fbfaf4, #171914);
  --grass: light-dark(#3f9150, #4fae63);
  --straw: light-dark(#cf8a2d, #c98a35);
}

main.flow { max-width: 74rem }
h1 { font-size: clamp(1.55rem, 3.4vw, 2.15rem); line-height: 1.15; text-wrap: balance }
h2 { font-size: 1.25rem }
hgroup p, p.muted { max-width: 46rem }

.brand { font-family: var(--font-heading); font-size: 1.1rem }
.eyebrow { color: var(--primary-text); font-size: .8rem; font-weight: 600; letter-spacing: .06em; text-transform: uppercase }

/* A figure above the middle is green, and one below it is the color of straw. */
.lead {
  display: inline-block;
  min-width: 3.1rem;
  padding: .15rem .4rem;
  border-radius: 6px;
  background: color-mix(in oklab, var(--grass) var(--strength), transparent);
  font-variant-numeric: tabular-nums;
  text-align: center;
}
.lead.below { background: color-mix(in oklab, var(--straw) var(--strength), transparent) }
.lead.unknown { background: none; color: var(--muted-foreground) }
