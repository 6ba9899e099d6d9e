.heat { display: grid; grid-template-columns: max-content repeat(var(--walks), minmax(.7rem, 3rem)); gap: 2px; margin-top: .75rem; overflow-x: auto }
.line { display: contents }
.line b { position: sticky; left: 0; max-width: 9rem; padding-right: .6rem; overflow: hidden; background: var(--background); font-size: .85rem; font-weight: 500; line-height: 1.5rem; text-overflow: ellipsis; white-space: nowrap }
.initials > * { color: var(--muted-foreground); font-size: .72rem; line-height: 1.5rem }
.initials span { text-align: center }

.cell { --tint: var(--grass); border-radius: 3px; background-color: var(--turf, color-mix(in oklab, var(--tint) var(--strength), var(--secondary))) }
.cell.below { --tint: var(--straw) }
.blank { background: radial-gradient(circle, var(--border) 1.5px, transparent 2px) }

@media (prefers-reduced-motion: no-preference) {
  .cell { transition: background-color .5s }
}
