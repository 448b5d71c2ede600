.stakes { display: grid; grid-template-columns: repeat(auto-fill, minmax(58mm, 1fr)); margin: 0; padding: 0 1px 1px 0 }

/* A label is paper, so it stays white in dark mode. Neighbors overlap to share one cutting line. */
li {
  display: grid;
  grid-template-columns: 12mm minmax(0, 1fr);
  align-content: center;
  column-gap: 2.5mm;
  margin: 0 -1px -1px 0;
  padding: 3mm 2.5mm;
  border: 1px dashed #a8a294;
  background: white;
  color: #1d2117;
  line-height: 1.3;
  overflow-wrap: anywhere;
}

.entry {
  display: grid;
  grid-row: span 3;
  place-items: center;
  border-radius: 2mm;
  background: oklch(0.85 0.115 var(--hue));
  font-size: 16pt;
}

/* A name keeps its spaces, as it does in the label printer's file. */
.name { font-family: var(--font-heading); font-size: 15pt; line-height: 1.15; white-space: pre-wrap }
.place { font-size: 9pt }
small { color: #57534a; font-size: 7.5pt }

.controls p { flex: 1 1 12rem; margin: 0 }

@media screen { .preview :global(dialog) { width: min(210mm, 100vw - 2rem); max-width: none } }
