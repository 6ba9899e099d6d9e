.tile { --tint: var(--grass); background: color-mix(in oklab, var(--tint) var(--strength), color-mix(in oklab, var(--grass) 11%, var(--card))); color: var(--muted-foreground) }
.tile svg { width: 84%; height: 1.6rem; margin-inline: auto }
.tile path { stroke: currentColor; vector-effect: non-scaling-stroke }
.tile.below { --tint: var(--straw) }
.tile b { font-size: clamp(.75rem, 1.4vw, 1rem); font-weight: 400 }
.tile.odd { color: var(--foreground) }
.tile.odd b { font-weight: 700 }
.tile.set-aside { background: repeating-linear-gradient(135deg, var(--muted) 0 5px, var(--accent) 5px 10px) }
