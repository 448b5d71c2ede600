// The arrow keys move the map's cursor, so they can't also be used to scroll to it.
import test_tabs { BoundingBox, css }
import ./driving { open_trial, point_at_plot, press_on_map }
import ./rules/field { Field }
import ./rules/samples { trial_on }

with test_tabs

test "the keyboard can show the last plot of a long row" {
  set_time_limit(120s)
  tab = open_trial(trial_on(Field(1, 30)))
  tab.resize(1100, 600)
  press_on_map(tab, "right ".repeat(29))
  expect tab.bounding_box(css("#plot-29")).overlaps(tab.bounding_box(css(".meadow")))
}

fn has_middle_of(box: BoundingBox, inner: BoundingBox) -> Bool {
  box.x < inner.x + inner.width / 2.0 < box.x + box.width
    and box.y < inner.y + inner.height / 2.0 < box.y + box.height
}

// The map scrolls under the resting mouse, which mustn't take the cursor back.
test "each arrow takes the cursor one plot on and keeps it in sight, in any window" {
  set_time_limit(120s)
  (width, height) = each((1100, 600), (360, 500))
  (field, out, back) = each((Field(1, 30), "right", "left"), (Field(30, 1), "down", "up"))
  window = BoundingBox { x: 0.0, y: 0.0, width: F64(width), height: F64(height) }
  tab = open_trial(trial_on(field))
  tab.resize(width, height)
  tab.focus(css("#map"))
  point_at_plot(tab, 0, 0)
  for step in 1..=58 {
    tab.press(if step < 30 { out } else { back })
    expect tab.has_text(css("#readout"), "{field.address(min(step, 58 - step))} ·")
    cursor = tab.bounding_box(css(".outline-cursor"))
    expect has_middle_of(tab.bounding_box(css(".meadow")), cursor) and has_middle_of(window, cursor)
  }
}
