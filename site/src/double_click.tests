// A double click that closes something does just what one click does.
import json
import test_tabs { BrowserTab, css, open_tab, wait }
import ./driving {
  Spot, middle_of, open_file, open_planted, open_trial, point_at_plot, point_at_spot, press_on_map,
  saved_field, tap_spot, wait_for_layout,
}
import ./rules/samples { planted_field, trial_on }

with test_tabs

fn click_here(tab: BrowserTab) {
  tab.pointer_down()
  tab.pointer_up()
}

fn click_twice(tab: BrowserTab, target: Str) {
  tab.hover(target)
  click_here(tab)
  wait(150ms)
  click_here(tab)
}

fn open_example(width: Int, height: Int, tool: Str) -> BrowserTab {
  tab = open_tab("/")
  tab.resize(width, height)
  tab.click(tool)
  tab
}

fn plants(tab: BrowserTab) -> List<Text> { tab.texts(css("#map .plot")) }

test "a double click on Save leaves the plot behind it alone, and a later click paints it" {
  set_time_limit(120s)
  tool = each("Plant", "Clear", "Establish")
  tab = open_example(1366, 768, tool)
  tab.click("Varieties")
  tab.click("Edit Avocet")
  wait(1s)
  click_twice(tab, "Save")
  expect tab.count(css("dialog")) == 0 and tab.is_disabled("Undo")

  wait(1s)
  point_at_plot(tab, 7, 12)
  click_here(tab)
  expect tab.texts(css("#plot-117")) == [
    match tool {
      "Plant" => "1"
      "Clear" => ""
      else => "38"
    },
  ]
  expect tab.is_enabled("Undo")
}

test "a double click on Accept gives just the preview's map, as one change" {
  set_time_limit(120s)
  tab = open_example(1920, 950, "Plant")
  old_map = plants(tab)
  tab.click("Lay out afresh")
  tab.type("Draw number", "7")
  wait_for_layout(tab)
  shown = tab.texts(css(".still-map .plot"))
  click_twice(tab, "Accept this layout")
  expect plants(tab) == shown
  point_at_plot(tab, 8, 13)
  expect tab.has_text(css("#readout"), "Godwit · row 9, plot 14")

  tab.click("Undo")
  expect plants(tab) == old_map and tab.is_disabled("Undo")
}

test "a double click on Open gives just what's in the file" {
  set_time_limit(120s)
  tab = open_example(1366, 768, "Clear")
  open_file(tab, json.encode(trial_on(planted_field(10, 14))))
  wait(1s)
  click_twice(tab, "Open")
  expect saved_field(tab) == planted_field(10, 14)
}

fn press_at(tab: BrowserTab, spot: Spot, is_finger: Bool) {
  if is_finger { return tap_spot(tab, spot) }
  point_at_spot(tab, spot)
  click_here(tab)
}

// In this window, the map is behind the menu, and behind most buttons of the dialogs.
fn open_in_tall_window(browser: Str, tool: Str) -> BrowserTab {
  tab = open_planted(planted_field(8, 12), 1000, 1200, tool, browser: browser)
  tab.set_frame_rate(10)
  tab
}

// These are the buttons that lead to a dialog or a menu, and then where to press to close it.
const ways_to_close: List<Text> = [
  "Varieties; Edit V1; Save",
  "Varieties; Edit V1; Remove this variety",
  "Varieties; Add varieties; Cancel",
  "Suggest swaps for all; Close",
  "Lay out afresh; Accept this layout",
  "Labels; Print 96 labels; Close",
  "More; Name and size…; Save",
  "More; New trial…; Start",
  "More; Open the example; Open",
  "More; Save to a file",
  "More; How it works; #plot-24",
  "More; #plot-24",
]

// All that the page shows and has saved, once that spot has been pressed so many times.
fn outcome(way: Str, is_finger: Bool, presses: Int) -> (Text, Text?) {
  tab = open_in_tall_window("{presses} {is_finger}", "Wet")
  var steps = way.split_text("; ").list()
  last = steps.pop() else panic("every way has a last step")
  for step in steps { tab.click(step) }
  if last == "Accept this layout" { tab.type("Draw number", "7") }
  wait(1s)

  (x, y) = middle_of(tab.bounding_box(if last.starts_with("#") { css(last) } else { last }))
  for press in 0..presses {
    // A finger never lands twice in quite the same place.
    press_at(tab, (x + if is_finger { F64(press * 9) } else { 0.0 }, y), is_finger)
    wait(150ms)
  }

  tab.hover("Look")  // Otherwise the readout would name the plot that's under the mouse.
  wait(1s)
  expect tab.count(css("dialog, [role=menu]")) == 0
  seen = (tab.screen(), tab.stored(:unsent, "trial"))
  tab.close()
  seen
}

test "however a dialog or a menu is closed, a double click or tap does just what one does" {
  set_time_limit(120s)
  way = ways_to_close[each(0..ways_to_close.size)]
  once = outcome(way, is_finger: false, presses: 1)
  expect outcome(way, is_finger: false, presses: 2) == once
  expect outcome(way, is_finger: true, presses: 2) == once
}

test "a double click that closes the menu picks no pair in Compare" {
  set_time_limit(120s)
  tab = open_example(1366, 768, "Look")
  tab.click("Compare")
  (before, spot) = (tab.screen(), middle_of(tab.bounding_box(css("#matrix"))))
  tab.click("More")
  for _ in 0..2 { press_at(tab, (spot.0 - 100.0, spot.1), is_finger: false) }
  expect tab.screen() == before
}

test "a double click or tap that dismisses a notice leaves the plot behind it alone" {
  set_time_limit(120s)
  tab = open_trial(trial_on(planted_field(20, 20)))
  tab.resize(360, 600)
  press_on_map(tab, "5 space 3 space")
  (before, spot, is_finger) =
    (saved_field(tab), middle_of(tab.bounding_box("Dismiss")), each(false, true))
  for _ in 0..2 {
    press_at(tab, spot, is_finger)
    wait(150ms)
  }

  expect tab.count(css(".toast")) == 0 and saved_field(tab) == before
  wait(1s)
  press_at(tab, spot, is_finger)
  expect saved_field(tab) != before
}

test "a quick click on another plot paints, and so do quick clicks on the map itself" {
  set_time_limit(120s)
  (tab, is_finger) = (open_in_tall_window("tab", "Establish"), each(false, true))
  tab.click("More")
  for (plot, established) in [(24, 0), (25, 1), (25, 0), (24, 1), (24, 0)] {
    press_at(tab, middle_of(tab.bounding_box(css("#plot-{plot}"))), is_finger)
    expect tab.count(css("#map .established")) == established
    wait(150ms)
  }
}

test "quick clicks all count in a dialog that stays open" {
  set_time_limit(120s)
  tab = open_in_tall_window("tab", "Establish")
  tab.click("Varieties")
  tab.click("Edit V1")
  wait(1s)
  click_twice(tab, "A standard, to grow in every block")
  expect not tab.is_checked("A standard, to grow in every block")
}

// If it moved, the second of two quick clicks would change a plot that wasn't aimed at.
test "painting the example doesn't move its map, in any window" {
  set_time_limit(120s)
  tab = open_example(each(390, 800, 1100), 800, "Clear")
  (before, spot) = (tab.bounding_box(css("#map")), middle_of(tab.bounding_box(css("#plot-50"))))
  for _ in 0..2 { press_at(tab, spot, is_finger: true) }
  expect tab.count(css("#map .cone")) == 119 and tab.bounding_box(css("#map")) == before
  expect not tab.is_visible(css(".welcome"))
}
