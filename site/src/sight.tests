// A drag reaches only the plots that are in sight.
import test_tabs { BrowserTab, css }
import ./driving { open_trial, point_at_plot, saved_field }
import ./rules/field { Field }
import ./rules/samples { planted_field, trial_on }

with test_tabs

fn open_planted(field: Field, width: Int, height: Int, tool: Str) -> BrowserTab {
  tab = open_trial(trial_on(field))
  tab.resize(width, height)
  tab.click(tool)
  tab
}

// The position is in pixels from the window's corner.
fn drag_to(tab: BrowserTab, x: F64, y: F64) {
  page = tab.bounding_box(css("html"))
  tab.point_at(css("html"), x - page.x, y - page.y)
}

fn changed_plots(tab: BrowserTab, before: Field) -> List<Int> {
  after = saved_field(tab)
  List.filled_by(before.plots.size, at => at).filter(at => after.plots[at] != before.plots[at])
}

test "a drag from row 20 down to the legend stops at the sliver of row 25, or moves nothing" {
  set_time_limit(120s)
  (field, tool) = (planted_field(30, 14), each("Move", "Clear", "Block"))
  tab = open_planted(field, 1366, 650, tool)
  point_at_plot(tab, 19, 4)
  tab.pointer_down()
  drag_to(tab, tab.bounding_box(css("#plot-4")).x + 10.0, tab.bounding_box(css(".legend")).y + 10.0)
  tab.pointer_up()

  rows = changed_plots(tab, field).map(at => field.row_of(at) + 1)
  expect rows == if tool == "Move" { [] } else { [20, 21, 22, 23, 24, 25] }
}

test "a plant that's dropped on the panel beside the map stays put" {
  set_time_limit(120s)
  field = planted_field(30, 30)
  tab = open_planted(field, 1120, 700, "Move")
  point_at_plot(tab, 5, 20)
  tab.pointer_down()
  drag_to(tab, tab.bounding_box(css(".panels")).x + 10.0, 200.0)
  tab.pointer_up()
  expect changed_plots(tab, field) == []
}
