.printed-key { margin: 0.6rem 1rem 0; padding: 0; columns: 32mm; font-size: 9pt; print-color-adjust: exact }
li { display: flex; align-items: center; gap: 0.4em; margin: 0 0 2px; break-inside: avoid }

@media screen { .printed-key { display: none } }
