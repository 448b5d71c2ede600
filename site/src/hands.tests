// A gesture on the map belongs to the finger, the mouse or the keyboard that began it.
import test_tabs { BrowserTab, css }
import ./driving { open_field, plot_position, point_at_plot, press_on_map, saved_field }
import ./rules/field { Field }
import ./rules/sketch { sketch }
import ./state/tools { Tool }

with test_tabs

// Every tool but Look changes something in a drag over the second and third plots.
const one_row = ["B1 ~B2 B3 ~B4 B5"]

fn touch(tab: BrowserTab, finger: Int, column: Int) {
  (x, y) = plot_position(0, column)
  tab.finger_down(css("#map"), x, y, finger: finger)
}

test "with any tool, several fingers change nothing, and one finger still works afterward" {
  set_time_limit(120s)
  tab = open_field(one_row)
  for tool in Tool.all.filter(it => it != :look) {
    tab.click(tool.label)

    // Column -1 is the grass beside the field.
    for (first_column, fingers) in [(1, 2), (1, 3), (-1, 2)] {
      for finger in 1..=fingers { touch(tab, finger, first_column + finger - 1) }
      for finger in 1..=fingers { tab.finger_up(finger: finger) }
      expect saved_field(tab) == sketch(one_row)
    }

    for column in [1, 2] {
      touch(tab, 1, column)
      tab.finger_up()
    }

    expect undone(tab) != sketch(one_row)
  }
}

// Undoes every change, and gives the field as it was before that.
fn undone(tab: BrowserTab) -> Field {
  field = saved_field(tab)
  while tab.is_enabled("Undo") { tab.press("ctrl+z") }
  field
}

fn drag_by_keys(tab: BrowserTab, meanwhile: fn()) -> Field {
  press_on_map(tab, "right")
  tab.key_down("space")
  meanwhile()
  tab.press("right")
  tab.key_up("space")
  undone(tab)
}

fn drag_by_mouse(tab: BrowserTab, meanwhile: fn()) -> Field {
  point_at_plot(tab, 0, 1)
  tab.pointer_down()
  point_at_plot(tab, 0, 2)
  meanwhile()
  tab.pointer_up()
  undone(tab)
}

test "with any tool, a drag ignores another hand's moves, and is given up if that one presses" {
  set_time_limit(120s)
  tab = open_field(one_row)
  for tool in Tool.all.filter(it => it != :look) {
    tab.click(tool.label)
    alone = drag_by_keys(tab, () => {})
    expect alone != sketch(one_row)
    expect drag_by_keys(tab, () => point_at_plot(tab, 0, 4)) == alone
    expect drag_by_keys(tab, () => tab.hover("Look")) == alone
    expect drag_by_mouse(tab, () => tab.press("right")) == alone
    expect drag_by_mouse(tab, () => tab.press("space")) == sketch(one_row)
    expect drag_by_keys(tab, () => tab.tap(css("#map"))) == sketch(one_row)
  }
}
