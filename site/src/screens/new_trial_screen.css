form { max-width: none }
form > label, textarea { max-width: 46rem }
textarea { min-height: 6.5rem }
.lots { align-items: end }
