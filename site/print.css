/* What reaches the paper. There are four prints:
   - The map, when no dialog is open: the trial's name, the map and the legend, and then the key.
   - A preview, a plan or the labels, each of which is a dialog that's printed in place of the page.

   No other sheet has rules for print. Some have rules under `@media screen`, for boxes that scroll
   or fit the window, and paper does without those. The key and the labels are only meant for paper,
   so their type is sized in their own sheets, map/key.css and panels/stake_sheet.css. */
@media print {
  /* The views' own sheets come after this one, so these rules are inside `body` to outrank them. */
  body {
    /* Never printed: the tools and the buttons, and what's pointed at or pointed out on the map. */
    .toolbox, header .buttons, .welcome, .readout { display: none }
    #map :is(.outline, .tie, .veil) { display: none }
    dialog .controls, dialog .draw button { display: none }

    /* The tabs beside the map are kept only for the sake of a dialog that's inside them. */
    .panels:not(:has(dialog)) { display: none }

    /* `.app` is the map's first sheet, on which it shrinks to fit. Being inline, it's never split. */
    .app { display: inline-flex; flex-direction: column; width: 100%; max-height: 100vh; vertical-align: top }
    h1 { white-space: normal; overflow-wrap: anywhere }
    main { display: flex; flex-direction: column; padding-bottom: 0 }
    main, main > .field { min-height: 0 }
    .meadow { display: flex; flex-direction: column }
    #map { width: min(100%, 200mm * var(--width) / var(--height)); min-height: 0 }

    /* A preview's map keeps its size, and takes the next sheet if it has to. */
    .still-map svg { width: min(100%, 170mm * var(--width) / var(--height)) }

    /* A dialog's padding could take a sheet to itself. */
    dialog { padding-bottom: 0 }

    /* A name in the key, a swap or a label is never split between sheets. */
    .printed-key li, dialog li { break-inside: avoid }

    /* The plots and the varieties keep their colors, but there's no grass round them. */
    .meadow, .still-map, .legend svg, .printed-key, .stakes .entry { print-color-adjust: exact }
    .meadow, .legend svg { background: none }
    .rulers text { fill: black }
  }

  /* An open dialog only covers the page, which would still take up sheets. Hiding the whole page
     would hide the dialog too, so this goes down through each element that holds the dialog. The
     menu's dialogs are in the header and don't count, so the map prints as usual under them. */
  :has(dialog:not(header dialog)) {
    /* Of its children, keep only the dialog itself, or the one that has the dialog inside it. */
    > :not(dialog):not(:has(dialog)) { display: none !important }
  }
}
