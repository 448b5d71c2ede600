figure { display: grid; gap: 0.4rem; margin: 0 }
svg { width: min(100%, 46dvh); margin: auto; cursor: pointer }
path { fill: var(--tone); pointer-events: none }

.pairs-direct { --tone: light-dark(#3f6b26, #a3d178) }
.pairs-chained { --tone: light-dark(#d3e5bb, #33462a) }
.pairs-apart { --tone: light-dark(#ee8573, #c4503f) }

.crosshair { fill: none; stroke: var(--swap); stroke-width: 1.5; vector-effect: non-scaling-stroke }

figcaption { display: flex; flex-wrap: wrap; gap: 0.1rem 0.8rem; margin: 0; font-size: 0.78rem; color: var(--muted-foreground) }
.key::before { content: ""; display: inline-block; width: 0.8em; height: 0.8em; margin-right: 0.35em; background: var(--tone) }
