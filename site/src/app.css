main { display: grid; grid-template-columns: minmax(0, 1fr); gap: 1rem; padding: 1rem }

.field { display: flex; flex-direction: column; gap: 0.6rem }

/* On a wide screen, the page fills the window and each column scrolls by itself. */
@media screen and (min-width: 1100px) {
  .app { display: flex; flex-direction: column; height: 100dvh }
  main { flex: 1; min-height: 0; grid-template: minmax(0, 1fr) / 12.6rem minmax(0, 1fr) clamp(22rem, 27vw, 28rem) }
}
