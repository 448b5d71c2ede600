.figures dd { font-size: 1.4rem }
.figures span { white-space: nowrap }
.figures small { font: 0.85rem var(--font-sans); color: var(--muted-foreground) }
.left-in-place, .left-out, .passed-over { margin-block: 0.5rem; font-size: 0.9rem }
