# Reviews

## 2027-01-08, of cadafab

Three bugs were found, all on paper. No wrong comparison, swap, layout or CSV was found.

### What was tried

Everything was tried on the built page, in Chromium 156.

- 260 random fields of up to 7 by 8, against a separate model: the count of problems, plans, fresh
  layouts with the box ticked and unticked, the preview against what's accepted, and the walk.
- Twelve awkward fields of 30 by 30. The slowest plan took 14 seconds, and the slowest layout 4.
  Trials with only just enough plants to link every block were always fully linked.
- Pasted lists, odd names in both CSVs, odd draw numbers, the pointer at five window sizes, Undo and
  Redo, two tabs, full storage, a file cut short, and replacing a trial and getting it back.
- Printing to PDF (DevTools' `Page.printToPDF`), upright on A4 and Letter, with default settings.

### Bugs, worst first

**1. The printed map's key loses its last varieties.**
- Input: start a new trial of 12 rows by 12 plots. Add sixty varieties, "Hallertauer seedling 24-1"
  to "Hallertauer seedling 24-60". Choose Print the map, on A4.
- Right: the key names all sixty. The map has only numbers, so on paper nothing else says what
  they are.
- Seen: 57 to 60 aren't printed at all, and 55 and 56 are in pieces on page 2. There's no warning.
- Also seen on that field: of forty varieties called "Hallertauer Mittelfrüh seedling 24-1" and so
  on, Letter loses 37 to 40. Of 120 called "Wye 24-1" and so on, both papers lose 115 to 120. On a
  field of 30 by 30, with 200 of those, both lose 199 and 200. The example prints properly.

**2. Stake labels print at as little as two thirds of their size, depending on the trial.**
- Input: 12 rows by 12 plots, all planted, with forty varieties called "Wye 24-1" to "Wye 24-40".
  In Labels, choose Print 144 labels, and print on Letter.
- Right: a label is the same size whatever the field's shape, since it's cut out for a stake and
  read outdoors. With the same varieties in 10 rows of 14, they print three across, with the row and
  plot in 9 point type.
- Seen: they print at 67%, four across, with the row and plot in 6 point and the stake's number in
  5. On A4, the same trial prints at full size. A planted field of 30 by 30 with 200 varieties
  prints on A4 at 85% with those names, and at 67% with longer ones. No label is lost.
- The printed map shrinks in the same way, and its key then has 6 point type.

**3. A printed preview of a fresh layout is followed by blank pages.**
- Input: in the example, choose Lay out afresh, and print it on A4, as README.md advises for keeping
  the draw number.
- Right: one page, since it all fits on one.
- Seen: a blank second page. On a field of 30 by 30 with 200 varieties and 231 problems, there were
  seven blank pages.

### For the owner to decide

These may be deliberate, but could hurt a user. "Case 1" is the first case of the ticket "Leave my
standards where I put them": five rows of nine, forty seedlings, and Cascade on a diagonal.

1. **Should one standard on a wet plot close its whole block?** In case 1, make row 3, plot 5 wet,
   and tick the box. The row's eight dry plots stay empty, eight seedlings get no plot, and 528 of
   820 pairs are linked. The preview counts those plots, but doesn't say which standard closed them.
   README.md gives this rule, but the ticket says that the rest may use the same plots as unticked.
2. **Should the box refuse, where the ticket says that standards stay?** In case 1, leave Cascade
   with the three plants that a new variety starts with. Ticked, there's no layout. Nor is there if
   a standard is on both wet and dry ground in one block. It says why, and README.md gives both.
3. **Should a standard be sure of a plot when room runs out?** In case 1, take Cascade off the map,
   make row 3, plot 1 wet, and establish seedling 1 there. Draw 7 then leaves out all five plants of
   Cascade, since it draws lots with the seedlings for a first plot. Only 144 pairs are linked.
4. **Should filling an empty map be called worse?** Case 1 goes from no linked pairs to all 820, yet
   says "This is worse than your map: it has more problems." Forty varieties that are off the map
   count as one problem.
5. **Should a third column after commas be refused, as one after tabs is?** The pasted line
   `Cascade,5,wet` adds a variety of that whole name, with three plants. `Cascade,5,` adds one
   called "Cascade,5", also with three. Neither gives a warning.
6. **Should making the field smaller say how many plants it drops?** Cutting two planted rows to one
   took half of the plants off the map, with no count or notice. Undo doesn't outlast a reload.
