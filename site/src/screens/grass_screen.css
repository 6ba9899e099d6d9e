.mark { display: inline-block; min-width: 1.7rem; border-radius: 5px; background: var(--turf, none); color: var(--on-turf, var(--muted-foreground)); line-height: 1.6rem; text-align: center }
