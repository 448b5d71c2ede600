.halves { display: grid; grid-template-columns: 1fr 1fr; gap: 0.5rem }
.halves select { width: 100%; min-width: 0 }
