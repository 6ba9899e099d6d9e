.keypad { display: grid; grid-template-columns: repeat(3, 1fr); gap: .5rem; touch-action: manipulation; user-select: none }
.keypad button { min-height: 3rem }
.key { height: clamp(3.6rem, 11.5vh, 5.5rem); border-radius: var(--radius); background: var(--turf); color: var(--on-turf); font-size: 2rem; font-weight: 600; text-align: center }
.key:hover { filter: brightness(1.06) }
.key:active { scale: .96 }
.key[aria-pressed="true"] { box-shadow: 0 0 0 2px var(--card), 0 0 0 4px var(--foreground) }
.skip-plot { grid-column: 1 / -1 }
.hints { margin: 0; font-size: .85rem; text-align: center }
