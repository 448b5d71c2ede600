text { text-anchor: middle; dominant-baseline: central; font-weight: 700 }

.rulers text { font-size: 10px; font-weight: 400; fill: #f2f7e6 }

/* The field keeps its daylight colors in dark mode, as a photograph would. */
.ground { stroke: #5b462922; stroke-width: 1 }
.ground-dry { fill: #d3bd98 }
.ground-dry.in-block { fill: color-mix(in oklab, #f5e4bd 79%, oklch(0.88 0.11 var(--hue))) }
.ground-wet { fill: #8fb9cf }
.ground-wet.in-block { fill: #a9d3e8 }
.ground-unusable { fill: transparent; stroke: none }

.ripples, .tufts, .bracts, .block-border { fill: none; stroke-linecap: round }
.ripples { stroke: #3f83aa }
.tufts { stroke: #86a865; stroke-width: 1.2 }
.hole { fill: #5b462955 }

.cone { --edge: oklch(0.45 0.09 var(--hue)) }
.cone .body { fill: oklch(0.85 0.115 var(--hue)); stroke: var(--edge) }
.cone .bracts { stroke: var(--edge); stroke-width: 0.9 }
.cone text { font-size: 12.5px; fill: #1d2117 }
.cone text.long { font-size: 10px }
.cone.established { --edge: oklch(0.22 0.05 var(--hue)) }
.cone.established .body { fill: oklch(0.42 0.1 var(--hue)); stroke-width: 2 }
.cone.established text { fill: white }

.star { fill: var(--star); stroke: #1d2117; stroke-linejoin: round }

.block-border { stroke: #4a3a24; stroke-width: 2 }
.block-tag rect { fill: #4a3a24 }
.block-tag text { font-size: 9px; fill: #fff8e8 }

@media (prefers-reduced-motion: no-preference) {
  .cone { animation: sprout 180ms ease-out }
}

@keyframes sprout { from { scale: 0.4 } }
