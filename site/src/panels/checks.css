.findings { display: grid; gap: 0.35rem; margin: 0; padding: 0; list-style: none; outline: none }
.findings > li { margin: 0; border: 1px solid var(--border); border-radius: 10px }
.findings > .open { border-color: color-mix(in oklab, var(--trouble) 55%, var(--border)) }

.headline { display: flex; justify-content: start; align-items: center; gap: 0.6rem; width: 100%; padding: 0.5rem 0.7rem; text-align: start }
.headline :global(svg) { flex: none; color: var(--trouble) }
.open .headline { font-weight: 600 }

.details { display: grid; gap: 0.5rem; padding: 0 0.7rem 0.7rem; font-size: 0.85rem }
.explanation { margin: 0 }
.looking, .no-swap, .partial { margin: 0; color: var(--muted-foreground) }

.suggestion { display: flex; align-items: center; gap: 0.5rem; padding: 0.5rem 0.6rem; border-radius: 8px; background: var(--muted) }
.suggestion.drawn { box-shadow: inset 0 0 0 1.5px var(--swap) }
.suggestion button { flex: none; background: var(--swap); color: var(--background) }

.all-clear { display: flex; gap: 0.6rem; margin: 0; padding: 0 0.9rem }
.all-clear :global(svg) { flex: none; margin-top: 0.2em; color: var(--primary) }
