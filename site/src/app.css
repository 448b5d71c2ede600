main { display: grid; grid-template-columns: minmax(0, 1fr); gap: 1rem; padding: 1rem }

.field { display: flex; flex-direction: column; gap: 0.6rem }

/* On a wide screen, the page fills the window and each column scrolls by itself. */
@media screen and (min-width: 1100px) {
  .app { display: flex; flex-direction: column; height: 100dvh }
  main { flex: 1; min-height: 0; grid-template: minmax(0, 1fr) / 12.6rem minmax(0, 1fr) clamp(22rem, 27vw, 28rem) }
}

@media print {
  /* This is the first sheet, on which the map shrinks to fit. Being inline, it's never split. */
  .app { display: inline-flex; flex-direction: column; width: 100%; max-height: 100vh; vertical-align: top }
  main { display: flex; flex-direction: column; padding-bottom: 0 }
  main, .field { min-height: 0 }
}
