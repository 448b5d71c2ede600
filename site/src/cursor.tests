// The arrow keys move the map's cursor, so they can't also be used to scroll to it.
import test_tabs { css }
import ./driving { open_trial, press_on_map }
import ./rules/field { Field }
import ./rules/samples { trial_on }

with test_tabs

test "the keyboard can show the last plot of a long row" {
  set_time_limit(120s)
  tab = open_trial(trial_on(Field(1, 30)))
  tab.resize(1100, 600)
  press_on_map(tab, "right ".repeat(29))
  expect tab.bounding_box(css("#plot-29")).overlaps(tab.bounding_box(css(".meadow")))
}
