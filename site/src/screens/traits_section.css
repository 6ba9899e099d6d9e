.list, form { max-width: 28rem; overflow-wrap: anywhere }
.row { align-items: end }
.row label { flex: 1 }
