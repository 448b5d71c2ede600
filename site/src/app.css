main { display: grid; grid-template-columns: minmax(0, 1fr); gap: 1rem; padding: 1rem }

.field { display: flex; flex-direction: column; gap: 0.6rem }

/* On a wide screen, the page fills the window and each column scrolls by itself. */
@media screen and (min-width: 1100px) {
  .app { display: flex; flex-direction: column; height: 100dvh }
  main { flex: 1; min-height: 0; grid-template: minmax(0, 1fr) / 12.6rem minmax(0, 1fr) clamp(22rem, 27vw, 28rem) }
}

@media print {
  /* In a grid or a flex box, the key's columns run off the side of the sheet, and the print shrinks. */
  main, .field { display: block }
  main { padding-bottom: 0 }
  .field > :global(* + *) { margin-top: 0.6rem }

  /* A dialog only covers the map, which would still take up sheets. */
  main:has(:global(.panels dialog)) .field { display: none }
}
