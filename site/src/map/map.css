.meadow {
  display: grid;
  overflow: auto;
  border-radius: 14px;
  background: radial-gradient(at 30% 20%, #587c3f, var(--grass));
  print-color-adjust: exact;
}

/* Only the width is set, so that the drawing fills the element and the pointer's position is exact. */
#map {
  --fit: 100%;
  width: clamp(var(--width) * 0.7px, var(--fit), var(--width) * 1.8px);
  max-width: none;
  margin: auto;
  user-select: none;
  outline: none;
}

.legend {
  display: flex;
  flex-wrap: wrap;
  gap: 0.25rem 1rem;
  margin: 0;
  padding: 0;
  font-size: 0.8rem;
  color: var(--muted-foreground);
}

.legend li { display: flex; align-items: center; gap: 0.4rem; margin: 0 }
.legend svg { width: 1.5rem; border-radius: 4px; background: var(--grass); print-color-adjust: exact }

@media screen and (min-width: 1100px) {
  .meadow { flex: 1; container-type: size }
  #map { --fit: min(100cqw, 99.5cqh * var(--width) / var(--height)) }
}
