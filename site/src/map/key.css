.printed-key { margin: 0.35rem 1rem 0; padding: 0; columns: 32mm; font-size: 9pt }

/* The padding holds a standard's star, which the top of a page would otherwise slice. */
li { display: flex; align-items: center; gap: 0.4em; margin: 0 0 -2px; padding-top: 4px }

@media screen { .printed-key { display: none } }
