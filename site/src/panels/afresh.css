.afresh { display: contents }

.afresh-hint { margin-bottom: 0 }

/* It hangs from the top, so that Draw again stays under the pointer while the map comes and goes. */
@media screen {
  .afresh :global(dialog) { width: min(46rem, 100vw - 2rem); max-width: none; margin-top: 1rem }
}

.draw { display: flex; flex-flow: row wrap; gap: 0.5rem }
.draw input[inputmode] { width: 8rem }
.draw button, .leave { align-self: end }
.leave { padding-block: 0.375rem }
