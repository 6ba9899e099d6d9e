.sown { background: color-mix(in oklab, var(--grass) 16%, var(--card)) }
.sown span { overflow: hidden; font-size: .85rem; text-overflow: ellipsis; white-space: nowrap }
