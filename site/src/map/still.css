.still-map { display: grid; border-radius: 10px }
svg { max-width: none; margin: auto }

/* As on the main map, a large field scrolls before its numbers get too small to read. */
@media screen {
  .still-map { max-height: 51dvh; overflow: auto; background: var(--grass) }
  svg { width: clamp(var(--width) * 0.5px, min(100%, 50dvh * var(--width) / var(--height)), var(--width) * 1.4px) }
}
