# Reviews

## 2027-01-08, of cadafab

Three bugs were found, all on paper. No wrong comparison, swap, layout or CSV was found.

### What was tried

Everything was tried on the built page, in Chromium 156.

- 260 random fields of up to 7 by 8, against a separate model: the count of problems, plans, fresh
  layouts with the box ticked and unticked, the preview against what's accepted, and the walk.
- Twelve awkward fields of 30 by 30. The slowest plan took 14 seconds, and the slowest layout 4.
  Trials with only just enough plants to link every block were always fully linked.
- Pasted lists, odd names in both CSVs, odd draw numbers, the pointer at five window sizes, Undo and
  Redo, two tabs, full storage, a file cut short, and replacing a trial and getting it back.
- Printing to PDF (DevTools' `Page.printToPDF`), upright on A4 and Letter, with default settings.

### Bugs, worst first

**1. The printed map's key loses its last varieties.**
- Input: start a new trial of 12 rows by 12 plots. Add sixty varieties, "Hallertauer seedling 24-1"
  to "Hallertauer seedling 24-60". Choose Print the map, on A4.
- Right: the key names all sixty. The map has only numbers, so on paper nothing else says what
  they are.
- Seen: 57 to 60 aren't printed at all, and 55 and 56 are in pieces on page 2. There's no warning.
- Also seen on that field: of forty varieties called "Hallertauer Mittelfrüh seedling 24-1" and so
  on, Letter loses 37 to 40. Of 120 called "Wye 24-1" and so on, both papers lose 115 to 120. On a
  field of 30 by 30, with 200 of those, both lose 199 and 200. The example prints properly.

**2. Stake labels print at as little as two thirds of their size, depending on the trial.**
- Input: 12 rows by 12 plots, all planted, with forty varieties called "Wye 24-1" to "Wye 24-40".
  In Labels, choose Print 144 labels, and print on Letter.
- Right: a label is the same size whatever the field's shape, since it's cut out for a stake and
  read outdoors. With the same varieties in 10 rows of 14, they print three across, with the row and
  plot in 9 point type.
- Seen: they print at 67%, four across, with the row and plot in 6 point and the stake's number in
  5. On A4, the same trial prints at full size. A planted field of 30 by 30 with 200 varieties
  prints on A4 at 85% with those names, and at 67% with longer ones. No label is lost.
- The printed map shrinks in the same way, and its key then has 6 point type.

**3. A printed preview of a fresh layout is followed by blank pages.**
- Input: in the example, choose Lay out afresh, and print it on A4, as README.md advises for keeping
  the draw number.
- Right: one page, since it all fits on one.
- Seen: a blank second page. On a field of 30 by 30 with 200 varieties and 231 problems, there were
  seven blank pages.

### For the owner to decide

These may be deliberate, but could hurt a user. "Case 1" is the first case of the ticket "Leave my
standards where I put them": five rows of nine, forty seedlings, and Cascade on a diagonal.

1. **Should one standard on a wet plot close its whole block?** In case 1, make row 3, plot 5 wet,
   and tick the box. The row's eight dry plots stay empty, eight seedlings get no plot, and 528 of
   820 pairs are linked. The preview counts those plots, but doesn't say which standard closed them.
   README.md gives this rule, but the ticket says that the rest may use the same plots as unticked.
2. **Should the box refuse, where the ticket says that standards stay?** In case 1, leave Cascade
   with the three plants that a new variety starts with. Ticked, there's no layout. Nor is there if
   a standard is on both wet and dry ground in one block. It says why, and README.md gives both.
3. **Should a standard be sure of a plot when room runs out?** In case 1, take Cascade off the map,
   make row 3, plot 1 wet, and establish seedling 1 there. Draw 7 then leaves out all five plants of
   Cascade, since it draws lots with the seedlings for a first plot. Only 144 pairs are linked.
4. **Should filling an empty map be called worse?** Case 1 goes from no linked pairs to all 820, yet
   says "This is worse than your map: it has more problems." Forty varieties that are off the map
   count as one problem.
5. **Should a third column after commas be refused, as one after tabs is?** The pasted line
   `Cascade,5,wet` adds a variety of that whole name, with three plants. `Cascade,5,` adds one
   called "Cascade,5", also with three. Neither gives a warning.
6. **Should making the field smaller say how many plants it drops?** Cutting two planted rows to one
   took half of the plants off the map, with no count or notice. Undo doesn't outlast a reload.

## 2027-01-08, a second review, of 292c59f

The code is as it was in the review above, whose bugs and questions are still open. Three more bugs
were found, and two of them change the map unnoticed. No wrong comparison or warning was found.

### What was tried

Everything was tried on the built page, in Chromium 156, with DevTools' mouse, touch and key events.

- Double clicks and double taps in dialogs, clicks that dismiss a dialog or the menu, drags that
  leave the map, and shortcuts in dialogs and text boxes. Undo and Redo through all 200 changes.
- 150 random fields of up to 9 by 9, against a separate model: the headlines (but for cut-off and
  unplanted varieties), the Varieties table, 110 scatters, and 900 pairs picked from Compare's
  matrix, with each one's color, length of chain and weak links. All agreed.
- Killing the browser a second after a change, going Back after another tab's change, blocked
  storage, a damaged save, files changed in an editor, odd names for downloads, and 21 pasted lists.
- Painting with each tab open, on a field of 30 by 30 with 200 varieties of 900 plants each. It
  stayed quick, and searches that were given up didn't keep running.
- Printing to PDF in dark mode, in landscape, with a notice showing, and with a plan open.

### Bugs, worst first

**1. A double click on a dialog's button also paints the plot behind it.**
- Input: open the example, in a window of 1366 by 768. Choose the Plant tool. In Varieties, pick
  Avocet, and double-click Save, with 150 ms between the clicks.
- Right: the dialog closes, and the map is unchanged, since she never aimed at it. A double click on
  a suggestion's Swap button is already tested to do just one thing.
- Seen: Twite, in row 8, plot 13, is replaced by Avocet, and that's saved with no notice. The plot's
  label then says Avocet, and after a reload it can't be undone. With the Clear tool the plant is
  removed. With Establish it's marked as established, which no check points out.
- Also seen with Add, Cancel and Open, at four window sizes, and with a double tap on a phone's
  Open. So a file that has just been opened can differ from what was saved in it.
- At 1920 by 950, it also happens with "Make 4 swaps" and "Accept this layout". There, draw 7 gets
  Avocet in place of Godwit in row 9, plot 14, while the notice says "The trial is laid out by draw
  7." README.md says that what you accept is what the preview showed.

**2. A drag that leaves a scrolling map changes plots that are out of sight.**
- Input: a planted field of 30 rows by 14 plots, in a window of 1366 by 650, which shows rows 1 to
  24 and a sliver of 25. With the Move tool, drag the plant in row 20, plot 5 straight down, off the
  map, and let go over the legend.
- Right: nothing moves, since it wasn't dropped on a plot. That's what the same drag does in the
  example, whose map fits. A stroke should change only plots that she can see.
- Seen: it's swapped with the plant in row 27, plot 5. With the Clear tool, the same drag takes off
  rows 20 to 27, so the plants in rows 26 and 27 go unseen. The map doesn't scroll to follow the
  drag, and there's no notice.
- Also seen sideways: on a field of 30 by 30, at 1120 by 700, a plant that's dropped on the panel to
  the right of the map is swapped with the hidden one in plot 28.

**3. Two more prints waste a page.** This is minor, and like bug 3 above.
- Input: print the map of a field of 10 rows by 14 plots, which is a new trial's size, with forty
  varieties, on A4 in landscape.
- Right: the trial's name is on the same page as its map, as it is for the example.
- Seen: three pages. The first has only the heading, the second has a map with no name, and the
  third has the key. A field of 12 by 12 does the same.
- Also seen: the example's "Suggest swaps for all", printed on A4, has a blank second page.

### For the owner to decide

1. **Should a second rectangle, apart from the first, join the same block?** Help says to "drag out
   each block". Plant two beds with a track between them, V1 and V2 in one, and V3 and V4 in the
   other. Drag a rectangle over each, without choosing New block. Both become block A, the second
   has its own border but no letter, and Checks says "Every variety can be compared".
2. **Should names that start alike be told apart in the lists?** At 1366 by 768, "Hallertauer
   seedling 24-1" to "24-40" all read "Hallertauer seedl…" in the list that she paints from, and
   much the same in Varieties. A variety in five blocks has "A B C …". Pointing shows no more.
3. **Should a new variety take a removed one's number?** In the example, remove Avocet and add
   Cascade, which becomes number 1. Stakes and maps that are already printed give that to Avocet.
   README.md doesn't mention it.
4. **Should a list pasted from a CSV file be read as one?** This adds to question 5 above.
   `Cascade;5` adds a variety of that whole name, with three plants. `"Saaz",4` keeps its quotes,
   and the heading `Name,Plants` becomes a variety. None gives a warning.
5. **Should a save that can't be read be offered as a file?** README.md says that it isn't. With a
   save cut short by hand, the warning goes at the first stroke on the example, which is then saved
   in its place. The old text stays in the browser's storage, but the page gives no way to reach it.
