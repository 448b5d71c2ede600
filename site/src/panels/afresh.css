.afresh { display: contents }

.afresh-hint { margin-bottom: 0 }

/* It hangs from the top, so that Draw again stays under the pointer while the map comes and goes. */
@media screen {
  .afresh :global(dialog) { width: min(46rem, 100vw - 2rem); max-width: none; margin-top: 1rem }
}

.draw { display: flex; flex-direction: row; gap: 0.5rem }
.draw input { width: 8rem }
.draw button { align-self: end }

.figures dd { font-size: 1.4rem }
.figures span { white-space: nowrap }
.figures small { font: 0.85rem var(--font-sans); color: var(--muted-foreground) }
.left-out, .passed-over { margin-block: 0.5rem; font-size: 0.9rem }

@media print { footer, .draw button { display: none } }
