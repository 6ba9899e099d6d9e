.chart { display: flex; flex-wrap: wrap; gap: .5rem 1.75rem; margin: 0 }
.plot { position: relative; flex: 999 1 30rem; height: clamp(15rem, 42vh, 22rem); margin: 1rem .5rem 2rem 2.5rem }

.rule { position: absolute; inset-inline: 0; border-top: 1px solid var(--border) }
.rule.middle { border-top: 1px dashed var(--muted-foreground) }
.rule span, .tick { position: absolute; color: var(--muted-foreground); font-size: .8rem; white-space: nowrap }
.rule span { right: calc(100% + .5rem); translate: 0 -55%; font-variant-numeric: tabular-nums }
.tick { top: calc(100% + .5rem); translate: -50% }

.drought {
  position: absolute;
  inset-block: 0;
  min-width: 2px;
  padding-top: .2rem;
  display: flex;
  justify-content: center;
  background: color-mix(in oklab, var(--straw) 17%, transparent);
  color: var(--warning);
  font-size: .75rem;
}

.trace { position: absolute; inset: 0; color: var(--input); opacity: .45; pointer-events: none }
.crowded .trace:not(.lit) { opacity: .15 }
.trace.lit { z-index: 1; color: var(--foreground); opacity: 1 }
.trace.picked { color: var(--series) }
.trace svg { width: 100%; height: 100%; overflow: visible }
.trace path { fill: none; stroke: currentColor; stroke-width: 1.5; stroke-linecap: round; stroke-linejoin: round; vector-effect: non-scaling-stroke }
.trace.lit path { stroke-width: 2.5 }
.dot { position: absolute; width: 12px; height: 12px; border: 2px solid var(--background); border-radius: 50%; background: currentColor; translate: -50% -50%; pointer-events: auto }

.legend { display: flex; flex: 1 1 14rem; flex-wrap: wrap; align-content: safe center; gap: .35rem; max-height: 25rem; overflow-y: auto; padding: 3px }
.chip { display: inline-flex; align-items: center; gap: .4rem; width: auto; padding: .25rem .7rem; border: 1px solid var(--border); border-radius: 1rem; color: var(--muted-foreground); font-size: .87rem }
.chip::before { content: ""; width: .6rem; height: .6rem; border-radius: 50%; background: var(--border) }
.chip:hover { color: var(--foreground) }
.chip[aria-pressed="true"] { border-color: var(--series); background: var(--card); color: var(--foreground) }
.chip[aria-pressed="true"]::before { background: var(--series) }

.color-0 { --series: light-dark(#2f7040, #6cc47f) }
.color-1 { --series: light-dark(#2563c9, #72a7f7) }
.color-2 { --series: light-dark(#c2571a, #f29a5e) }
.color-3 { --series: light-dark(#8a45b8, #c794ec) }
.color-4 { --series: light-dark(#c03167, #f283ac) }
.color-5 { --series: light-dark(#0c8a8f, #4fd0d5) }
.color-6 { --series: light-dark(#8f7a00, #dcc64a) }
.color-7 { --series: light-dark(#55606e, #b3bdca) }
