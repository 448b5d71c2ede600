.verdict { --tone: var(--primary); display: grid; gap: 0.45rem; padding: 0.8rem 0.9rem; border-radius: 12px }
.verdict { background: color-mix(in oklab, var(--tone) 10%, var(--background)) }
.spoiled { --tone: var(--trouble) }

h2 { margin: 0; font-size: 1.2rem }
p { margin: 0; font-size: 0.85rem }

.bar { height: 6px; overflow: hidden; border-radius: 3px; background: var(--trouble) }
.bar div { height: 100%; background: var(--primary); transition: width 300ms }
