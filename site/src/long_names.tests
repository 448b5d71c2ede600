// A seedling's name may be 40 characters long, with no space at which to break it.
import test_tabs { BrowserTab, css }
import ./driving { open_trial }
import ./rules/samples { trial_of }

with test_tabs

fn long_name(number: Int) -> Text { "WYE_2019_CASCADE_X_MAGNUM_SEEDLING_0000{number}" }

fn open_long_names() -> BrowserTab {
  var trial = trial_of(["A1! A2! A1 # B4 B3! B4! 5"])
  trial.name = long_name(0)
  for entry in trial.entries() { trial.edit_variety(entry, long_name(entry), 2) }
  open_trial(trial)
}

test "on the printed map's key, no name runs over the next" {
  tab = open_long_names()
  tab.resize(718, 1047)  // This is A4, less its margins.
  tab.set_printing(true)
  expect not tab.overflows_horizontally(css(".printed-key li"))
}
