.meadow {
  display: grid;
  overflow: auto;
  border-radius: 14px;
  background: radial-gradient(at 30% 20%, #587c3f, var(--grass));
}

/* Only the width is set, so that the drawing fills the element and the pointer's position is exact. */
#map {
  --fit: 100%;
  width: clamp(var(--width) * 0.5px, var(--fit), var(--width) * 1.8px);
  max-width: none;
  margin: auto;
  user-select: none;
  outline: none;
}

/* A touch would be lost if it began on a plant that its own stroke then removed. */
#map :global(*) { pointer-events: none }

.meadow:has(:focus-visible) { outline: 3px solid var(--ring); outline-offset: 2px }

/* With the Look tool, a finger scrolls the map as usual. */
#map.painting { cursor: crosshair; touch-action: none }

.readout { margin: 0; overflow: hidden; text-overflow: ellipsis; white-space: nowrap }

@media (max-width: 600px) { .readout { min-height: 2lh; font-size: 0.8rem; white-space: normal } }

@media screen and (min-width: 1100px) {
  .meadow { flex: 1; container-type: size }
  #map { --fit: min(100cqw, 99.5cqh * var(--width) / var(--height)) }
}
