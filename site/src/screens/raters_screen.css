.leans { display: grid; grid-template-columns: auto minmax(0, 1fr) auto; gap: 0 1rem; padding: 0; list-style: none }
.leans li { display: grid; grid-column: 1 / -1; grid-template-columns: subgrid; align-items: center; min-height: 2.2rem; margin: 0 }
.track { position: relative; height: 100%; background: linear-gradient(var(--input), var(--input)) center / 1px 100% no-repeat }
.bar { position: absolute; top: 22%; bottom: 22%; left: 50%; border-radius: 0 4px 4px 0; background: var(--grass) }
.bar.strict { right: 50%; left: auto; border-radius: 4px 0 0 4px; background: var(--straw) }
.unknown { text-align: center }
