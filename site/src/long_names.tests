// A seedling's name may be 40 characters long, with no space at which to break it.
import test_tabs { BrowserTab, css, wait }
import ./driving { open_trial, wait_for_layout, wait_for_swaps }
import ./rules/samples { trial_of }

with test_tabs

fn long_name(number: Int) -> Text { "WYE_2019_CASCADE_X_MAGNUM_SEEDLING_0000{number}" }

fn open_long_names() -> BrowserTab {
  var trial = trial_of(["A1! A2! A1 # B4 B3! B4! 5"])
  trial.name = long_name(0)
  for entry in trial.entries() { trial.edit_variety(entry, long_name(entry), 2) }
  open_trial(trial)
}

test "on the printed map's key, no name runs over the next" {
  tab = open_long_names()
  tab.resize(718, 1047)  // This is A4, less its margins.
  tab.set_printing(true)
  expect not tab.overflows_horizontally(css(".printed-key li"))
}

// The toolbox and the table cut a name short on purpose, and have none of these elements.
fn spills(tab: BrowserTab) -> Bool {
  tab.overflows_horizontally(css("html, dialog, h2, li, .alert, .toast"))
}

fn expect_no_spill(tab: BrowserTab, buttons: [Str]) {
  for button in buttons {
    wait(1s)  // A quicker click in the same place would be taken for a double one.
    tab.click(button)
    wait_for_swaps(tab)
    expect not spills(tab)
  }
}

test "no name spills out of its place, on a phone or on the labels" {
  set_time_limit(120s)
  tab = open_long_names()
  tab.resize(360, 740)
  expect_no_spill(tab, ["Suggest swaps for all", "Close", "Compare", "Varieties"])
  expect_no_spill(tab, ["More", "New trial…", "Cancel", "More", "Open the example", "Cancel"])
  expect_no_spill(tab, ["Edit {long_name(1)}", "Remove this variety", "Cancel"])
  expect_no_spill(tab, ["Edit {long_name(5)}", "Remove this variety", "Labels", "Print 6 labels"])

  tab.resize(718, 1047)
  tab.set_printing(true)
  expect not spills(tab)
}

test "no name spills out of a fresh layout's preview, on a phone" {
  tab = open_long_names()
  tab.resize(360, 740)
  tab.click("Lay out afresh")
  wait_for_layout(tab)
  expect tab.is_visible(css(".left-out")) and not spills(tab)
}
