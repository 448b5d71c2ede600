import json
import test_tabs { BrowserTab, css, open_tab }
import ./driving { open_field, open_trial, saved_field, saved_trial, wait_for_layout }
import ./rules/example { example_trial }
import ./rules/fresh { lay_out }
import ./rules/samples { forty_pairs, rows_with_a_standard, stocked, trial_of, with_standards }
import ./rules/sketch { sketch }
import ./rules/trial { Trial }

with test_tabs

const accept = "Accept this layout"

fn open_preview(tab: BrowserTab) {
  tab.click("Lay out afresh")
  wait_for_layout(tab)
}

fn preview_of(trial: Trial) -> BrowserTab {
  tab = open_trial(trial)
  open_preview(tab)
  tab
}

fn type_draw(tab: BrowserTab, draw: Str) {
  tab.type("Draw number", draw)
  wait_for_layout(tab)
}

// What the preview says, apart from its map.
fn summary(tab: BrowserTab) -> List<Text> { tab.texts(css("dialog dd, dialog p")) }

// The number that each plot shows, which is blank if it has no plant.
fn shown_map(tab: BrowserTab) -> List<Text> { tab.texts(css(".still-map .plot")) }

test "the example's preview is what's accepted, and one Undo brings back the old map" {
  tab = open_tab("/")
  open_preview(tab)
  expect summary(tab)
    == ["549 now, 780 after", "6 now, 0 after", "2 plots are passed over to keep blocks unmixed."]

  (shown, draw) = (shown_map(tab), tab.value("Draw number"))
  expect shown.size == 135 and shown != tab.texts(css("#map .plot"))
  expect tab.count(css(".still-map .established")) == 9 and tab.count(css("#plot-0")) == 1

  tab.click(accept)
  expect tab.texts(css("#map .plot")) == shown and tab.count(css("dialog, .headline")) == 0
  expect tab.texts(css(".verdict p")) == ["Shared blocks link 780 of 780 pairs of varieties."]
  expect tab.is_visible("The trial is laid out by draw {draw}.")

  tab.click("Undo")
  expect saved_trial(tab) == example_trial() and tab.is_disabled("Undo")
}

test "Checks gives the preview's figures, even if problems are left" {
  tab = preview_of(rows_with_a_standard())
  expect summary(tab)
    == ["0 now, 820 after", "1 now, 22 after", "This is worse than your map: it has more problems."]
  expect tab.count(css(".still-map .star")) == 5

  tab.click(accept)
  expect tab.texts(css(".verdict p")) == ["Shared blocks link 820 of 820 pairs of varieties."]
  expect tab.count(css(".headline")) == 22
}

test "it says so if fewer pairs would be linked" {
  expect summary(preview_of(stocked(["A1! A2 B2 B3!"], [1, 1, 1])))
    == ["3 now, 1 after", "1 now, 1 after", "This is worse than your map: it links fewer pairs."]
}

test "it names each variety that has plants left out, with how many" {
  tab = preview_of(with_standards(stocked(["A A A B B B"], [3, 3, 3, 5]), [4]))
  left = [1, 2, 3].map(entry => 3 - shown_map(tab).count(it => it == "{entry}"))
  expect tab.texts(css(".left-out")) == [
    "8 plants are left out for lack of room: "
      + "V1 ({left[0]}), V2 ({left[1]}), V3 ({left[2]}), V4 (3).",
  ]
}

test "it counts the plots that are passed over, and names only the variety that's short" {
  tab = preview_of(stocked(["A A ~A ~A ~A", "~B1! B B ~B #"], [2, 2, 2]))
  short = [1, 2, 3].filter(entry => shown_map(tab).count(it => it == "{entry}") == 1)
  expect tab.texts(css(".left-out, .passed-over")) == [
    "1 plant is left out for lack of room: V{short[0]} (1).",
    "4 plots are passed over to keep blocks unmixed.",
  ]
}

test "with no plot to use or nothing to place, it says why and changes nothing" {
  (row, reason) = each(
    ("1 2", "Draw blocks with the Block tool"),
    ("A1! A", "There's nothing to place"),
    ("A1! ~A2", "Every plot in a block has an established plant, or would mix"),
  )

  tab = preview_of(trial_of([row]))
  expect tab.has_text(css("dialog .refusal"), reason) and not tab.is_visible(accept)
  tab.click("Close")
  expect saved_field(tab) == sketch([row])
}

test "a draw gives the same layout after a reload, and once the map is cleared" {
  set_time_limit(120s)
  var trial = forty_pairs(10)
  tab = preview_of(trial)
  type_draw(tab, "7")
  expect summary(tab) == ["20 now, 780 after", "71 now, 0 after"]
  seventh = shown_map(tab)
  expect seventh == lay_out(trial, 7).plots.map(it => "{it.entry() else 0}")

  tab.reload()
  open_preview(tab)
  type_draw(tab, "8")
  expect shown_map(tab).size == 80 and shown_map(tab) != seventh
  type_draw(tab, "7")
  expect shown_map(tab) == seventh
  tab.click("Close")

  for at in 0..80 { trial.field.paint(at, :variety(none)) }
  tab.store(:unsent, "trial", json.encode(trial))
  open_preview(tab)
  type_draw(tab, "7")
  expect shown_map(tab) == seventh
}

test "drawing again picks another number, and the old layout can't be accepted meanwhile" {
  tab = preview_of(forty_pairs(10))
  (first_draw, first_map) = (tab.value("Draw number"), shown_map(tab))
  tab.click("Draw again")
  expect tab.is_visible("Laying out…") and not tab.is_visible(accept)
  wait_for_layout(tab)
  expect tab.value("Draw number") != first_draw and shown_map(tab) != first_map
  type_draw(tab, first_draw)
  expect shown_map(tab) == first_map
}

test "a draw that isn't a whole number from 1 to 999999 is refused" {
  tab = preview_of(trial_of(["A1 A2"]))
  for (bad, good) in [("0", "1"), ("1000000", "999999"), ("1.5", "15"), ("", "7"), ("-7", "7")] {
    type_draw(tab, bad)
    tab.press("enter")
    expect summary(tab) == ["Enter a whole number from 1 to 999999."]
    expect not tab.is_visible(accept) and tab.count(css(".still-map")) == 0
    type_draw(tab, good)
    expect tab.is_visible(accept)
  }
}

test "closing changes nothing, while it works or once it's done" {
  tab = open_field(["A1 A1 B2 B2"])
  tab.click("Lay out afresh")
  if each(true, false) { wait_for_layout(tab) } else { expect tab.is_visible("Laying out…") }
  tab.click("Close")
  expect saved_field(tab) == sketch(["A1 A1 B2 B2"]) and tab.is_disabled("Undo")
}

test "it starts again, with the same draw, if another tab changes the trial" {
  tab = open_field(["A1 A2"])
  tab.click("Lay out afresh")
  draw = tab.value("Draw number")
  if each(true, false) { wait_for_layout(tab) }
  tab.store(:unsent, "trial", json.encode(trial_of(["7 8"])))
  expect tab.has_text(css("dialog"), "Draw blocks") and not tab.is_visible(accept)

  tab.store(:unsent, "trial", json.encode(trial_of(["A 7"])))
  wait_for_layout(tab)
  expect shown_map(tab) == ["7", ""] and tab.value("Draw number") == draw
  tab.click(accept)
  expect saved_field(tab) == sketch(["A7 ."])
}
