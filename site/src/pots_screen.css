header p { flex: 1 1 20rem; max-width: none; margin: 0 }
.row { flex-wrap: nowrap }
