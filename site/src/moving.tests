import test_tabs { css }
import ./driving { open_field, plot_position, point_at_plot, press_on_map, saved_field }
import ./rules/sketch { sketch }

with test_tabs

test "dragging one plant onto another swaps them" {
  tab = open_field(["A1 A2", "B3 ~B4"])
  tab.click("Move")
  point_at_plot(tab, 0, 0)
  tab.pointer_down()
  point_at_plot(tab, 1, 1)
  expect tab.count(css("#map .tie")) == 1
  tab.pointer_up()
  expect saved_field(tab) == sketch(["A4 A2", "B3 ~B1"])
}

test "two clicks move a plant, and the keys undo and redo it" {
  tab = open_field(["1 . 2"])
  tab.press("4")
  press_on_map(tab, "space right space")
  expect saved_field(tab) == sketch([". 1 2"])
  tab.press("ctrl+z")
  expect saved_field(tab) == sketch(["1 . 2"])
  tab.press("ctrl+shift+z")
  expect saved_field(tab) == sketch([". 1 2"])
}

test "a plant is put back by a second click, by Escape or by a change of tool" {
  tab = open_field(["1 ."])
  tab.click("Move")
  press_on_map(tab, "space {each("space", "escape", "1 4")} right space")
  expect saved_field(tab) == sketch(["1 ."])
}

test "a move from or onto an established plant, or onto unusable ground, is explained" {
  tab = open_field(["1! 2 #"])
  tab.click("Move")
  press_on_map(tab, each("space right space", "right space left space", "right space right space"))
  expect saved_field(tab) == sketch(["1! 2 #"]) and tab.count(css(".toast")) == 1
}

test "a pinch moves no plant" {
  tab = open_field(["1 2 3"])
  tab.click("Move")
  for finger in [1, 2] {
    (x, y) = plot_position(0, finger)
    tab.finger_down(css("#map"), x, y, finger: finger)
  }

  for finger in [2, 1] { tab.finger_up(finger: finger) }
  expect tab.texts(css("#map .cone")) == ["1", "2", "3"]
}

test "a right click doesn't put down the plant that's in hand" {
  tab = open_field(["1 2"])
  tab.click("Move")
  point_at_plot(tab, 0, 0)
  tab.pointer_down()
  tab.pointer_up()
  point_at_plot(tab, 0, 1)
  tab.right_click(css("#map"))
  expect tab.texts(css("#map .cone")) == ["1", "2"]
}
