import test_tabs { css, open_tab }
import ./driving { open_field, plot_position, point_at_plot, press_on_map, saved_field }
import ./map/geometry { outline }
import ./rules/sketch { sketch }

with test_tabs

test "a drag shows as it goes, is saved when it ends, and is undone as one step" {
  tab = open_field([". . . .", ". . . ."])
  tab.click("Wet")
  point_at_plot(tab, 1, 0)
  tab.pointer_down()
  point_at_plot(tab, 1, 2)
  expect tab.count(css("#map .ground-wet")) == 3 and tab.is_disabled("Undo")
  tab.pointer_up()
  point_at_plot(tab, 0, 3)
  expect saved_field(tab) == sketch([". . . .", "~ ~ ~ ."])

  tab.click("Undo")
  expect tab.count(css("#map .ground-wet")) == 0 and tab.is_disabled("Undo")
  tab.click("Redo")
  tab.reload()
  expect tab.count(css("#map .ground-wet")) == 3
}

test "a finger paints, unless the browser takes the touch away" {
  tab = open_field([". ."])
  tab.click("Wet")
  (x, y) = plot_position(0, 1)
  tab.finger_down(css("#map"), x, y)
  tab.cancel_touch()
  expect tab.count(css("#map .ground-wet")) == 0
  tab.finger_down(css("#map"), x, y)
  tab.finger_up()
  expect saved_field(tab) == sketch([". ~"])
}

test "a second finger abandons the stroke, so a pinch paints nothing" {
  tab = open_field([". . ."])
  tab.click("Wet")
  for finger in [1, 2] {
    (x, y) = plot_position(0, finger)
    tab.finger_down(css("#map"), x, y, finger: finger)
  }

  for finger in [1, 2] { tab.finger_up(finger: finger) }
  expect saved_field(tab) == sketch([". . ."])
}

test "a nudge of the mouse doesn't drag the keyboard's stroke across the field" {
  tab = open_field(["1 2 3 4"])
  tab.click("Clear")
  press_on_map(tab, "")
  tab.key_down("space")
  point_at_plot(tab, 0, 3)
  tab.key_up("space")
  expect tab.texts(css("#map .cone")) == ["2", "3", "4"]
}

test "planting and clearing keep the list's counts up to date" {
  tab = open_field(["1 1 2 ."])
  tab.click("Plant")
  tab.click("V2, 1 of 1 placed")
  press_on_map(tab, "space right right right space")
  expect tab.texts(css(".varieties small")) == ["1/2", "3/1"]
  tab.click("Clear")
  press_on_map(tab, "right enter")
  expect saved_field(tab) == sketch(["2 . 2 2"])
}

test "a new block takes the first free letter, and is dragged out as a rectangle" {
  tab = open_field(["A . .", "C . ."])
  tab.click("Block")
  tab.click("New block")
  press_on_map(tab, "right")
  tab.key_down("space")
  tab.press("right")
  tab.press("down")
  tab.key_up("space")
  expect saved_field(tab) == sketch(["A B B", "C B B"])

  tab.click("No block")
  press_on_map(tab, "space")
  expect tab.texts(css(".block-tag")) == ["B", "C"]
}

test "an established plant can't be painted away until it's unmarked" {
  tab = open_field(["1 2"])
  tool = each("Clear", "Unusable")
  for step in ["Establish", tool] {
    tab.click(step)
    press_on_map(tab, "space")
  }

  expect saved_field(tab) == sketch(["1! 2"])
  expect tab.has_text(css(".toast"), "Established plants stay put.")
  for step in ["Establish", tool] {
    tab.click(step)
    press_on_map(tab, "space")
  }

  expect tab.texts(css("#map .cone")) == ["2"]
}

test "Escape, or leaving the map, abandons a stroke" {
  tab = open_field([". ."])
  tab.click("Wet")
  press_on_map(tab, "")
  tab.key_down("space")
  expect tab.count(css("#map .ground-wet")) == 1
  if each(true, false) { tab.press("escape") } else { tab.focus("Wet") }
  tab.key_up("space")
  expect tab.count(css("#map .ground-wet")) == 0
}

test "another tab's change ends a stroke and the history, so neither overwrites it" {
  tab = open_field([". . ."])
  other = open_tab("/")
  tab.click("Wet")
  press_on_map(tab, "space right")
  tab.key_down("space")
  other.click("Unusable")
  press_on_map(other, "right space")
  tab.key_up("space")
  expect saved_field(tab) == sketch(["~ # ."]) and tab.is_disabled("Undo")
}

test "looking at a plant reads its plot and outlines its variety, and changes nothing" {
  tab = open_field(["~B1! 2 1 #"])
  press_on_map(tab, "space")
  expect tab.texts(css("#readout")) == ["V1 · row 1, plot 1 · block B · wet · edge · established"]
  expect tab.attribute(css(".outline-chosen .line"), "d") == outline(saved_field(tab), [0, 2])
  press_on_map(tab, "right right right right space")
  expect tab.texts(css("#readout")) == ["Unusable ground · row 1, plot 4"]
  expect tab.count(css(".outline-chosen")) == 0 and tab.is_disabled("Undo")
}

test "a save that can't be read is reported" {
  tab = open_tab("/")
  tab.store(:unsent, "trial", "nonsense")
  expect tab.has_text(css(".alert"), "can't be read")
}
