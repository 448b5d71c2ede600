.halves { display: grid; grid-template-columns: 1fr 1fr; gap: 0.5rem }
.halves select { width: 100%; min-width: 0 }

.outputs { display: flex; flex-wrap: wrap; gap: 0.5rem }
.outputs button { flex-grow: 1 }
.outputs .primary { flex-basis: 100% }
