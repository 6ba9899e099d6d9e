.overview { display: grid; grid-template-columns: minmax(0, 1fr); gap: .85rem }
p { margin: 0; overflow-wrap: anywhere }

.progress { display: flex; flex-wrap: wrap; justify-content: space-between; gap: .4rem 1rem; font-size: .9rem }
.progress progress { width: 100% }

.tile { background: var(--turf, var(--muted)); color: var(--on-turf, var(--muted-foreground)) }
.tile.skipped { background: repeating-linear-gradient(135deg, var(--muted) 0 5px, var(--accent) 5px 10px) }
.tile b { border-radius: 4px; background: var(--turf, none); color: var(--on-turf, inherit) }
.tile b + b { margin-top: 2px }
