// Helpers for the page tests.
import json
import test_tabs { BoundingBox, BrowserTab, becomes_true, css, open_tab }
import ./rules/field { Field }
import ./rules/samples { trial_of, trial_on }
import ./rules/trial { Trial }

// The page hears this as another tab's change.
pub fn store_trial(tab: BrowserTab, trial: Trial) {
  tab.store(:unsent, "trial", json.encode(trial))
}

pub fn open_trial(trial: Trial) -> BrowserTab {
  tab = open_tab("/")
  store_trial(tab, trial)
  tab
}

pub fn open_field(lines: [Str]) -> BrowserTab { open_trial(trial_of(lines)) }

// Tabs that name different browsers share no storage.
pub fn open_planted(
  field: Field,
  width: Int,
  height: Int,
  tool: Str,
  browser: Str = "tab",
) -> BrowserTab {
  tab = open_tab("/", browser: browser)
  tab.resize(width, height)
  store_trial(tab, trial_on(field))
  tab.click(tool)
  tab
}

pub fn choose(tab: BrowserTab, item: Str) {
  tab.click("More")
  tab.click(item)
}

pub fn open_file(tab: BrowserTab, text: Str) {
  tab.add_file("trial.json", "application/json", text.bytes)
  tab.type(css("input[type=file]"), "trial.json")
}

pub fn wait_for_swaps(tab: BrowserTab) {
  expect becomes_true(30s, () => not tab.is_visible("Looking for swaps…"))
}

pub fn open_plan(tab: BrowserTab) {
  tab.click("Suggest swaps for all")
  wait_for_swaps(tab)
}

pub fn wait_for_layout(tab: BrowserTab) {
  expect becomes_true(30s, () => not tab.is_visible("Laying out…"))
}

pub fn saved_trial(tab: BrowserTab) -> Trial {
  json.try_decode<Trial>(tab.stored(:unsent, "trial") else "") else panic("no trial is saved")
}

pub fn saved_field(tab: BrowserTab) -> Field { saved_trial(tab).field }

// Goes to the map from elsewhere, puts its cursor on the first plot, and then presses each key.
pub fn press_on_map(tab: BrowserTab, keys: Str) {
  tab.focus("Look")
  tab.focus(css("#map"))
  tab.press("left")
  for key in keys.words() { tab.press(key) }
}

// Puts the pointer near the far corner of a plot, where a wrong scale or margin would miss it.
pub fn point_at_plot(tab: BrowserTab, row: Int, column: Int) {
  (x, y) = plot_position(row, column)
  tab.point_at(css("#map"), x, y)
}

pub fn plot_position(row: Int, column: Int) -> (F64, F64) {
  (F64(26 + column * 40 + 37), F64(26 + row * 40 + 37))
}

// In pixels from the window's top left corner.
pub type Spot = (F64, F64)

pub fn middle_of(box: BoundingBox) -> Spot { (box.x + box.width / 2.0, box.y + box.height / 2.0) }

pub fn point_at_spot(tab: BrowserTab, spot: Spot) {
  (target, (x, y)) = from_top_element(tab, spot)
  tab.point_at(target, x, y)
}

pub fn tap_spot(tab: BrowserTab, spot: Spot) {
  (target, (x, y)) = from_top_element(tab, spot)
  tab.finger_down(target, x, y)
  tab.finger_up()
}

// A step is aimed from an element's corner, and that element can't be one that a dialog covers.
fn from_top_element(tab: BrowserTab, spot: Spot) -> (Text, Spot) {
  target = css(if tab.count(css("dialog")) > 0 { "dialog" } else { "html" })
  box = tab.bounding_box(target)
  (target, (spot.0 - box.x, spot.1 - box.y))
}
