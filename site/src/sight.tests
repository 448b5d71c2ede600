// A drag reaches only the plots that are in sight.
import random
import test_tabs { BoundingBox, BrowserTab, css }
import ./driving {
  middle_of, open_planted, point_at_plot, point_at_spot, press_on_map, saved_field,
}
import ./rules/field { Field }
import ./rules/samples { planted_field }
import ./state/tools { Tool }

with test_tabs

fn changed_plots(tab: BrowserTab, before: Field) -> List<Int> {
  after = saved_field(tab)
  List.filled_by(before.plots.size, at => at).filter(at => after.plots[at] != before.plots[at])
}

test "a drag from row 20 down to the legend stops at the sliver of row 25, or moves nothing" {
  set_time_limit(120s)
  (field, tool) = (planted_field(30, 14), each("Move", "Clear", "Block"))
  tab = open_planted(field, 1366, 650, tool)
  point_at_plot(tab, 19, 4)
  tab.pointer_down()
  (column, legend) = (tab.bounding_box(css("#plot-4")), tab.bounding_box(css(".legend")))
  point_at_spot(tab, (column.x + 10.0, legend.y + 10.0))
  tab.pointer_up()

  rows = changed_plots(tab, field).map(at => field.row_of(at) + 1)
  expect rows == if tool == "Move" { [] } else { [20, 21, 22, 23, 24, 25] }
}

test "a plant that's dropped on the panel beside the map stays put" {
  set_time_limit(120s)
  field = planted_field(30, 30)
  tab = open_planted(field, 1120, 700, "Move")
  point_at_plot(tab, 5, 20)
  tab.pointer_down()
  point_at_spot(tab, (tab.bounding_box(css(".panels")).x + 10.0, 200.0))
  tab.pointer_up()
  expect changed_plots(tab, field) == []
}

fn is_inside(inner: BoundingBox, outer: BoundingBox) -> Bool {
  outer.x <= inner.x
    and inner.x + inner.width <= outer.x + outer.width
    and outer.y <= inner.y
    and inner.y + inner.height <= outer.y + outer.height
}

// The browser's own account of which plots show through the map's frame, even partly.
fn plots_in_sight(tab: BrowserTab) -> List<Int> {
  (frame, boxes) = (tab.bounding_box(css(".meadow")), tab.bounding_boxes(css("#map .ground")))
  List.filled_by(boxes.size, at => at).filter(at => boxes[at].overlaps(frame))
}

// Plots are hidden on all four sides of this map, and row 14, plot 15 is near its middle.
fn open_scrolled(field: Field, tool: Str) -> BrowserTab {
  tab = open_planted(field, 1120, 560, tool)
  tab.scroll_by(css(".meadow"), 63.0, 85.0)
  tab
}

test "with any tool, a drag that wanders over the window changes only plots that are in sight" {
  set_time_limit(120s)
  tool = each(Tool.plant, :clear, :move, :establish, :block, :wet, :dry, :unusable)
  var field = planted_field(30, 30), rng = random.new(Int(tool))
  if tool == :dry {
    for at in 0..900 { field.paint(at, :ground(:wet)) }
  }

  tab = open_scrolled(field, tool.label)
  in_sight = plots_in_sight(tab)

  // Each drag ends just outside one of the frame's corners or sides.
  frame = tab.bounding_box(css(".meadow"))
  for _ in 0..4 {
    point_at_plot(tab, rng.between(8, 18), rng.between(8, 18))
    tab.pointer_down()
    for _ in 0..2 {
      point_at_spot(tab, (rng.float() * 1119.0, rng.float() * 559.0))
    }

    side = rng.choice([0, 1, 2, 3, 5, 6, 7, 8]) else 0
    x = frame.x - 30.0 + F64(side % 3) * (frame.width / 2.0 + 30.0)
    y = frame.y - 30.0 + F64(side / 3) * (frame.height / 2.0 + 30.0)
    point_at_spot(tab, (x, y))
    tab.pointer_up()
  }

  changed = changed_plots(tab, field)
  expect changed.filter(at => not in_sight.has(at)) == []
  expect changed.is_empty() == (tool == :move)
}

test "a stroke or a block that's dragged off any side reaches the last plots in sight" {
  set_time_limit(120s)
  (tool, down, across) = each(
    ("Wet", -1, 0),
    ("Wet", 1, 0),
    ("Wet", 0, -1),
    ("Wet", 0, 1),
    ("Block", -1, 1),
    ("Block", 1, -1),
  )

  field = planted_field(30, 30)
  tab = open_scrolled(field, tool)
  start = tab.bounding_box(css("#plot-{13 * 30 + 14}"))
  point_at_spot(tab, middle_of(start))
  tab.pointer_down()
  point_at_spot(tab, (start.x + 10.0 + F64(across) * 350.0, start.y + 10.0 + F64(down) * 260.0))
  tab.pointer_up()
  expect changed_plots(tab, field) == plots_in_sight(tab).filter(at => {
    (rows, columns) = (at / 30 - 13, at % 30 - 14)
    (rows == 0 or rows * down > 0) and (columns == 0 or columns * across > 0)
  })
}

test "a plot that's partly in sight can be aimed at, but not through the part that's hidden" {
  set_time_limit(120s)
  (field, tool) = (planted_field(30, 14), each("Move", "Clear"))
  tab = open_planted(field, 1366, 650, tool)
  (frame, sliver) = (tab.bounding_box(css(".meadow")), tab.bounding_box(css("#plot-{24 * 14}")))
  is_aimed = each(true, false)
  y = frame.y + frame.height + if is_aimed { -1.5 } else { 3.0 }
  point_at_plot(tab, 23, 0)
  tab.pointer_down()
  for x in [sliver.x + 10.0, sliver.x + 50.0] { point_at_spot(tab, (x, y)) }
  tab.pointer_up()
  expect changed_plots(tab, field).map(at => at - 23 * 14) == match (tool, is_aimed) {
    ("Move", true) => [0, 16]
    ("Move", false) => []
    (_, true) => [0, 14, 15, 16]
    (_, false) => [0, 14]
  }
}

test "a drag doesn't reach the plots that a notice hides" {
  set_time_limit(120s)
  var field = planted_field(30, 14)
  field.paint(0, :established(true))
  tool = each("Move", "Clear")
  tab = open_planted(field, 360, 600, tool)
  press_on_map(tab, "space")
  (notice, boxes) = (tab.bounding_box(css(".toast")), tab.bounding_boxes(css("#map .ground")))
  point_at_spot(tab, middle_of(boxes[20]))
  tab.pointer_down()
  point_at_spot(tab, middle_of(notice))
  tab.pointer_up()

  changed = changed_plots(tab, field)
  expect boxes.any(box => is_inside(box, notice)) and changed.is_empty() == (tool == "Move")
  expect changed.filter(at => is_inside(boxes[at], notice)) == []
}

test "a block can be dragged further by scrolling the map, or by the keys" {
  set_time_limit(120s)
  field = planted_field(30, 14)
  tab = open_planted(field, 1366, 650, "Block")
  tab.click("New block")
  if each(true, false) {
    point_at_plot(tab, 0, 0)
    tab.pointer_down()
    tab.scroll_by(css(".meadow"), 0.0, 400.0)
    point_at_plot(tab, 29, 1)
    tab.pointer_up()
  } else {
    press_on_map(tab, "")
    tab.key_down("space")
    for key in "{"down ".repeat(29)}right".words() { tab.press(key) }
    tab.key_up("space")
  }

  expect changed_plots(tab, field) == List.filled_by(60, it => it / 2 * 14 + it % 2)
}
