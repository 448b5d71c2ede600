.entry-chip {
  position: relative;
  display: inline-grid;
  flex: none;
  place-items: center;
  width: 1.95em;
  height: 1.95em;
  border: 1px solid oklch(0.55 0.09 var(--hue));
  border-radius: 50%;
  background: oklch(0.85 0.115 var(--hue));
  color: #1d2117;
  font-size: 0.8em;
  font-weight: 700;
  line-height: 1;
  white-space: nowrap;
}

.star { position: absolute; top: -0.45em; right: -0.5em }
.star :global(svg) { display: block; width: 1.15em; height: 1.15em; fill: var(--star) }
