.toolbox { display: flex; flex-direction: column; gap: 0.6rem; min-height: 0 }

.tools { display: grid; grid-template-columns: repeat(auto-fit, minmax(3.9rem, 1fr)); gap: 4px }
.tools button { flex-direction: column; gap: 3px; height: auto; padding: 0.5rem 0 0.4rem; font-size: 0.74rem }
.tools :global(svg) { width: 1.15rem; height: 1.15rem }

:is(.tools, .blocks) [aria-pressed="true"] {
  border-color: var(--primary);
  background: var(--primary);
  color: var(--primary-foreground);
}

.hint { min-height: 2lh; margin: 0; font-size: 0.8rem; color: var(--muted-foreground) }

.blocks { display: grid; grid-template-columns: repeat(auto-fill, minmax(2.3rem, 1fr)); gap: 4px; overflow: auto }
.blocks button { padding: 0 }
.blocks .whole { grid-column: 1 / -1 }

.varieties { display: flex; overflow: auto; scrollbar-width: thin }

.varieties button {
  display: flex;
  flex: none;
  align-items: center;
  gap: 0.5rem;
  padding: 0.22rem 0.4rem;
  border-radius: 8px;
  outline-offset: -2px;
}

.varieties button:hover { background: var(--muted) }
.varieties [aria-pressed="true"] { background: var(--muted); box-shadow: inset 0 0 0 2px var(--primary) }
.name { flex: 1; overflow: hidden; text-align: start; text-overflow: ellipsis; white-space: nowrap }

small { color: var(--muted-foreground); font-variant-numeric: tabular-nums }
small.short { color: var(--foreground); font-weight: 700 }
small.over { color: var(--trouble); font-weight: 700 }

@media (min-width: 1100px) { .varieties { flex-direction: column } }
