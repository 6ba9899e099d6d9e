form { max-width: none }
form > label, textarea { max-width: 46rem }
textarea { min-height: 6.5rem }
.lots { align-items: end }
.sown { background: color-mix(in oklab, var(--grass) 16%, var(--card)) }
.sown span { overflow: hidden; font-size: .85rem; text-overflow: ellipsis; white-space: nowrap }
