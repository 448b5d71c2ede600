ol { margin: 0; padding-inline-start: 2.2rem; font-size: 0.9rem }
li { margin: 0; padding: 0.5rem 0.2rem; border-top: 1px solid var(--border) }

@media screen { ol { max-height: 55dvh; overflow: auto } }
