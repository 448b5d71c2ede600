import test_tabs { BrowserTab, css, open_tab }
import ./driving { open_field, open_trial, saved_field, saved_trial, store_trial, wait_for_layout }
import ./rules/clearing { Clearing }
import ./rules/example { example_trial }
import ./rules/fresh { lay_out }
import ./rules/samples {
  diagonal, forty_pairs, rows_with_a_standard, rows_with_cascade_in, stocked, trial_of,
  with_standards,
}
import ./rules/sketch { sketch }
import ./rules/trial { Trial }

with test_tabs

const accept = "Accept this layout"
const leave = "Leave standards where they are"
const more_of_both = "This links more pairs than your map, but has more problems."

fn open_preview(tab: BrowserTab) {
  tab.click("Lay out afresh")
  wait_for_layout(tab)
}

fn preview_of(trial: Trial) -> BrowserTab {
  tab = open_trial(trial)
  open_preview(tab)
  tab
}

fn type_draw(tab: BrowserTab, draw: Str) {
  tab.type("Draw number", draw)
  wait_for_layout(tab)
}

fn click_box(tab: BrowserTab) {
  tab.click(leave)
  wait_for_layout(tab)
}

fn ticked_preview_of(trial: Trial) -> BrowserTab {
  tab = preview_of(trial)
  click_box(tab)
  tab
}

// V1 is the standard.
fn row_with_standard(row: Str, plants: [Int]) -> Trial {
  with_standards(stocked([row], plants), [1])
}

// What the preview says, apart from its map.
fn summary(tab: BrowserTab) -> List<Text> { tab.texts(css("dialog dd, dialog p")) }

// The number that each plot shows, which is blank if it has no plant.
fn shown_map(tab: BrowserTab) -> List<Text> { tab.texts(css(".still-map .plot")) }

fn shown_plots_of(tab: BrowserTab, entry: Int) -> List<Int> {
  shown = shown_map(tab)
  List.filled_by(shown.size, at => at).filter(at => shown[at] == "{entry}")
}

test "the example's preview is what's accepted, and one Undo brings back the old map" {
  tab = open_tab("/")
  open_preview(tab)
  expect summary(tab)
    == ["549 now, 780 after", "6 now, 0 after", "2 plots are passed over to keep blocks unmixed."]

  (shown, draw) = (shown_map(tab), tab.value("Draw number"))
  expect shown.size == 135 and shown != tab.texts(css("#map .plot"))
  expect tab.count(css(".still-map .established")) == 9 and tab.count(css("#plot-0")) == 1

  tab.click(accept)
  expect tab.texts(css("#map .plot")) == shown and tab.count(css("dialog, .headline")) == 0
  expect tab.texts(css(".verdict p")) == ["Shared blocks link 780 of 780 pairs of varieties."]
  expect tab.is_visible("The trial is laid out by draw {draw}.")

  tab.click("Undo")
  expect saved_trial(tab) == example_trial() and tab.is_disabled("Undo")
}

test "draw 2027 of the example keeps its figures and its first row" {
  tab = open_tab("/")
  open_preview(tab)
  type_draw(tab, "2027")
  expect summary(tab)
    == ["549 now, 780 after", "6 now, 0 after", "2 plots are passed over to keep blocks unmixed."]
  expect shown_map(tab)[2..12] == ["18", "6", "17", "32", "4", "35", "12", "2", "19", "1"]
}

test "Checks gives the preview's figures, even if problems are left" {
  tab = preview_of(rows_with_a_standard())
  expect summary(tab) == ["0 now, 820 after", "1 now, 22 after", more_of_both]
  expect tab.count(css(".still-map .star")) == 5

  tab.click(accept)
  expect tab.texts(css(".verdict p")) == ["Shared blocks link 820 of 820 pairs of varieties."]
  expect tab.count(css(".headline")) == 22
}

test "it says so if fewer pairs would be linked" {
  expect summary(preview_of(stocked(["A1! A2 B2 B3!"], [1, 1, 1])))
    == ["3 now, 1 after", "1 now, 1 after", "This is worse than your map: it links fewer pairs."]
}

test "a first layout that links every pair isn't called worse, round standards or not" {
  set_time_limit(120s)
  tab = preview_of(rows_with_cascade_in(diagonal))
  if each(true, false) { click_box(tab) }
  type_draw(tab, "7")
  expect summary(tab)[..3] == ["0 now, 820 after", "1 now, 22 after", more_of_both]
  expect not tab.has_text(css("dialog"), "worse")
}

test "a layout that only adds a problem, or that loses a pair, is called worse" {
  expect summary(preview_of(stocked(["A1 A2! A"], [2, 1])))
    == ["1 now, 1 after", "0 now, 1 after", "This is worse than your map: it has more problems."]

  tab = preview_of(trial_of(["A1 ~A2"]))
  expect summary(tab)[0] == "1 now, 0 after"
  expect tab.texts(css("dialog .warning")) == ["This is worse than your map: it links fewer pairs."]
}

test "it names each variety that has plants left out, with how many" {
  tab = preview_of(with_standards(stocked(["A A A B B B"], [3, 3, 3, 5]), [4]))
  left = [1, 2, 3].map(entry => 3 - shown_map(tab).count(it => it == "{entry}"))
  expect tab.texts(css(".left-out")) == [
    "8 plants are left out for lack of room: "
      + "V1 ({left[0]}), V2 ({left[1]}), V3 ({left[2]}), V4 (3).",
  ]
}

test "it counts the plots that are passed over, and names only the variety that's short" {
  tab = preview_of(stocked(["A A ~A ~A ~A", "~B1! B B ~B #"], [2, 2, 2]))
  short = [1, 2, 3].filter(entry => shown_map(tab).count(it => it == "{entry}") == 1)
  expect tab.texts(css(".left-out, .passed-over")) == [
    "1 plant is left out for lack of room: V{short[0]} (1).",
    "4 plots are passed over to keep blocks unmixed.",
  ]
}

test "with no plot to use or nothing to place, it says why and changes nothing" {
  (row, reason) = each(
    ("1 2", "Draw blocks with the Block tool"),
    ("A1! A", "There's nothing to place"),
    ("A1! ~A2", "Every plot in a block has an established plant, or would mix"),
  )

  tab = preview_of(trial_of([row]))
  expect tab.has_text(css("dialog .refusal"), reason) and not tab.is_visible(accept)
  tab.click("Close")
  expect saved_field(tab) == sketch([row])
}

test "a draw gives the same layout after a reload, and once the map is cleared" {
  set_time_limit(120s)
  var trial = forty_pairs(10)
  tab = preview_of(trial)
  type_draw(tab, "7")
  expect summary(tab) == ["20 now, 780 after", "71 now, 0 after"]
  seventh = shown_map(tab)
  expect seventh == lay_out(Clearing(trial), 7).plots.map(it => "{it.entry() else 0}")

  tab.reload()
  open_preview(tab)
  type_draw(tab, "8")
  expect shown_map(tab).size == 80 and shown_map(tab) != seventh
  type_draw(tab, "7")
  expect shown_map(tab) == seventh
  tab.click("Close")

  for at in 0..80 { trial.field.paint(at, :variety(none)) }
  store_trial(tab, trial)
  open_preview(tab)
  type_draw(tab, "7")
  expect shown_map(tab) == seventh
}

test "drawing again picks another number, and the old layout can't be accepted meanwhile" {
  tab = preview_of(forty_pairs(10))
  (first_draw, first_map) = (tab.value("Draw number"), shown_map(tab))
  tab.click("Draw again")
  expect tab.is_visible("Laying out…") and not tab.is_visible(accept)
  wait_for_layout(tab)
  expect tab.value("Draw number") != first_draw and shown_map(tab) != first_map
  type_draw(tab, first_draw)
  expect shown_map(tab) == first_map
}

test "a draw that isn't a whole number from 1 to 999999 is refused" {
  tab = preview_of(trial_of(["A1 A2"]))
  for (bad, good) in [("0", "1"), ("1000000", "999999"), ("1.5", "15"), ("", "7"), ("-7", "7")] {
    type_draw(tab, bad)
    tab.press("enter")
    expect summary(tab) == ["Enter a whole number from 1 to 999999."]
    expect not tab.is_visible(accept) and tab.count(css(".still-map")) == 0
    type_draw(tab, good)
    expect tab.is_visible(accept)
  }
}

test "closing changes nothing, while it works or once it's done" {
  tab = open_field(["A1 A1 B2 B2"])
  tab.click("Lay out afresh")
  if each(true, false) { wait_for_layout(tab) } else { expect tab.is_visible("Laying out…") }
  tab.click("Close")
  expect saved_field(tab) == sketch(["A1 A1 B2 B2"]) and tab.is_disabled("Undo")
}

test "it starts again, with the same draw, if another tab changes the trial" {
  tab = open_field(["A1 A2"])
  tab.click("Lay out afresh")
  draw = tab.value("Draw number")
  if each(true, false) { wait_for_layout(tab) }
  store_trial(tab, trial_of(["7 8"]))
  expect tab.has_text(css("dialog"), "Draw blocks") and not tab.is_visible(accept)

  store_trial(tab, trial_of(["A 7"]))
  wait_for_layout(tab)
  expect shown_map(tab) == ["7", ""] and tab.value("Draw number") == draw
  tab.click(accept)
  expect saved_field(tab) == sketch(["A7 ."])
}

test "a diagonal of standards is left where it is, and isn't marked as established" {
  set_time_limit(120s)
  trial = rows_with_cascade_in(diagonal)
  tab = ticked_preview_of(trial)
  expect tab.texts(css("dialog dd")) == ["0 now, 820 after", "1 now, 22 after"]
  expect tab.texts(css(".left-in-place")) == ["5 plants of standards are left where they are."]
  expect shown_plots_of(tab, 41) == diagonal and tab.count(css(".still-map .established")) == 0

  shown = shown_map(tab)
  tab.click(accept)
  expect tab.texts(css("#map .plot")) == shown
  expect not saved_field(tab).plots.any(it => it.is_established())
  tab.click("Undo")
  expect saved_trial(tab) == trial and tab.is_disabled("Undo")
}

test "the count of plants left in place has no established one, and none that's off the map" {
  set_time_limit(120s)
  tab = ticked_preview_of(rows_with_cascade_in([10, 34]))
  expect tab.texts(css(".left-in-place")) == ["2 plants of standards are left where they are."]
  tab.click("Close")

  store_trial(tab, row_with_standard("A1! A2 B1 B", [2, 2]))
  open_preview(tab)
  click_box(tab)
  expect tab.texts(css(".left-in-place")) == ["1 plant of a standard is left where it is."]
}

test "changing the box makes a new preview by the same draw, and the old one can't be accepted" {
  tab = preview_of(row_with_standard("A1 A1 A B B B", [2, 2, 2]))
  (draw, unticked) = (tab.value("Draw number"), shown_map(tab))
  expect summary(tab) == ["0 now, 3 after", "1 now, 0 after"]

  tab.click(leave)
  expect tab.is_visible("Laying out…") and not tab.is_visible(accept)
  wait_for_layout(tab)
  expect tab.value("Draw number") == draw and shown_plots_of(tab, 1) == [0, 1]
  expect summary(tab)
    == ["0 now, 3 after", "1 now, 1 after", "2 plants of standards are left where they are."]

  if each(true, false) {
    tab.click(accept)
    expect tab.texts(css(".headline")) == ["V1 is missing from 1 block"]
  } else {
    click_box(tab)
    expect shown_map(tab) == unticked and tab.count(css(".left-in-place")) == 0
    tab.click(accept)
    expect tab.is_visible("The trial is laid out by draw {draw}.")
  }
}

test "a standard that's left in place is named if its other plants are left out" {
  tab = ticked_preview_of(row_with_standard("A1 A1 A B1 B B", [4, 2, 2]))
  short = [2, 3].filter(entry => shown_plots_of(tab, entry).size == 1)
  expect tab.texts(css(".left-out"))
    == ["2 plants are left out for lack of room: V1 (1), V{short[0]} (1)."]
}

test "the plots that a standard on wet ground closes are counted as passed over" {
  tab = preview_of(row_with_standard("~A1 A A B B", [1, 1]))
  expect tab.texts(css(".passed-over")) == ["1 plot is passed over to keep blocks unmixed."]
  click_box(tab)
  expect tab.texts(css(".passed-over")) == ["2 plots are passed over to keep blocks unmixed."]
}

test "if the standards can't be left, it says why, and the box can still be unticked" {
  (row, reason) = each(
    ("A1 A2! B1 B", "There's nothing to place, since every plant is established, or is a standard"),
    ("A1 A1 2", "There's no plot to use"),
    ("A B1 ~B1", "both wet and dry ground in block B."),
    ("A1 A1 A1 A", "V1 has more plots than plants."),
  )

  tab = preview_of(row_with_standard(row, [2, 1]))
  (draw, unticked) = (tab.value("Draw number"), shown_map(tab))
  click_box(tab)
  expect tab.has_text(css("dialog .refusal"), reason)
  expect not tab.is_visible(accept) and tab.count(css(".still-map")) == 0

  click_box(tab)
  expect tab.is_visible(accept) and tab.count(css("dialog .refusal")) == 0
  expect tab.value("Draw number") == draw and shown_map(tab) == unticked
}

test "of several reasons not to leave the standards, it names the first block, after a bad draw" {
  tab = ticked_preview_of(row_with_standard("B1 ~B1 A1 ~A1 A C", [3, 1]))
  block_a = "Leaving the standards would keep plants on both wet and dry ground in block A. "
    + "Move a standard, redraw the block, or untick the box."
  expect summary(tab) == [block_a]
  type_draw(tab, "0")
  expect summary(tab) == ["Enter a whole number from 1 to 999999."]
  type_draw(tab, "7")
  expect summary(tab) == [block_a]
}

test "of two standards that have extra plots, it names the first" {
  tab = ticked_preview_of(with_standards(stocked(["A2 A2 A1 A1 A"], [1, 1, 1]), [1, 2]))
  expect summary(tab) == [
    "V1 has more plots than plants. "
      + "Clear its extra plots, correct its number of plants, or untick the box.",
  ]

  click_box(tab)
  expect summary(tab) == ["1 now, 3 after", "3 now, 0 after"]
}

test "having nothing to place, or no plot to use, is said ahead of a mixed block" {
  expect summary(ticked_preview_of(row_with_standard("A1 ~A1 A", [2]))) == [
    "There's nothing to place, since every plant is established, "
      + "or is a standard that's left where it is.",
  ]

  expect summary(ticked_preview_of(row_with_standard("A1 ~A1", [2, 1]))) == [
    "There's no plot to use, since each one in a block has a standard or an established plant, "
      + "or would mix its block's wet and dry ground.",
  ]
}

test "Scatter may use a plot that a fresh layout may not" {
  tab = preview_of(stocked(["A1! ~A"], [1, 1]))
  expect summary(tab) == [
    "Every plot in a block has an established plant, or would mix its block's wet and dry ground. "
      + "Draw more blocks, or larger ones.",
  ]

  tab.click("Close")
  tab.click("Scatter 1 over the blocks")
  expect saved_field(tab) == sketch(["A1! ~A2"])
  expect tab.texts(css(".headline"))
    == ["Block A mixes wet and dry ground", "V2 is crowded onto wet ground"]
}

test "the box isn't offered unless a standard has a plant on the map that isn't established" {
  tab = preview_of(
    each(example_trial(), row_with_standard("A1! A2 B1! B3", [2, 1, 1]), rows_with_a_standard())
  )
  expect tab.is_visible(accept) and not tab.is_visible(leave)
}

test "the box is unticked whenever the preview opens" {
  set_time_limit(120s)
  tab = preview_of(with_standards(example_trial(), [1]))
  expect tab.is_visible(leave) and not tab.is_checked(leave)
  tab.click(leave)
  expect tab.is_checked(leave)
  tab.click("Close")
  open_preview(tab)
  expect not tab.is_checked(leave) and tab.count(css(".left-in-place")) == 0
}

test "round standards, a draw gives the same layout once the seedlings are cleared" {
  set_time_limit(120s)
  tab = ticked_preview_of(rows_with_cascade_in(diagonal))
  type_draw(tab, "7")
  seventh = shown_map(tab)
  tab.click(accept)
  expect tab.is_visible("The trial is laid out by draw 7, round its standards.")

  var trial = saved_trial(tab)
  for at in trial.field.indexes_where(it => it.entry() != 41) {
    trial.field.paint(at, :variety(none))
  }

  store_trial(tab, trial)
  tab.reload()
  open_preview(tab)
  expect not tab.is_checked(leave)
  click_box(tab)
  type_draw(tab, "7")
  expect shown_map(tab) == seventh
  type_draw(tab, "8")
  expect shown_plots_of(tab, 41) == diagonal and shown_map(tab) != seventh
}

test "a ticked box follows another tab's standards, and counts for nothing once they're gone" {
  tab = preview_of(row_with_standard("A1 A A", [1, 1]))
  tab.click(leave)
  if each(true, false) { wait_for_layout(tab) }
  store_trial(tab, row_with_standard("A A A1", [1, 1]))
  wait_for_layout(tab)
  expect tab.is_checked(leave) and shown_plots_of(tab, 1) == [2]

  store_trial(tab, stocked(["A A A1"], [1, 1]))
  wait_for_layout(tab)
  draw = tab.value("Draw number")
  expect not tab.is_visible(leave) and tab.count(css(".left-in-place")) == 0
  tab.click(accept)
  expect tab.is_visible("The trial is laid out by draw {draw}.")
}

test "a refusal goes if another tab removes the standard that it names" {
  tab = ticked_preview_of(row_with_standard("A1 A1 A", [1, 1]))
  expect tab.has_text(css("dialog .refusal"), "V1 has more plots than plants.")
  store_trial(tab, trial_of(["A7 A"]))
  wait_for_layout(tab)
  expect tab.is_visible(accept) and tab.count(css("dialog .refusal")) == 0
  expect shown_plots_of(tab, 7).size == 1
}

test "a printed preview shows the box, ticked or not" {
  tab = preview_of(row_with_standard("A1 A B", [2, 1]))
  is_ticked = each(true, false)
  if is_ticked { click_box(tab) }
  tab.set_printing(true)
  expect tab.is_visible(leave) and tab.is_checked(leave) == is_ticked
  expect tab.is_visible(css(".left-in-place")) == is_ticked and not tab.is_visible("Draw again")
}
