// A double click that closes something does just what one click does.
import json
import test_tabs { BrowserTab, css, open_tab, wait }
import ./driving { open_file, point_at_plot, saved_field, wait_for_layout }
import ./rules/field { Field }
import ./rules/samples { trial_on }

with test_tabs

fn click_here(tab: BrowserTab) {
  tab.pointer_down()
  tab.pointer_up()
}

fn click_twice(tab: BrowserTab, target: Str) {
  tab.hover(target)
  click_here(tab)
  wait(150ms)
  click_here(tab)
}

fn open_example(width: Int, height: Int, tool: Str) -> BrowserTab {
  tab = open_tab("/")
  tab.resize(width, height)
  tab.click(tool)
  tab
}

fn plants(tab: BrowserTab) -> List<Text> { tab.texts(css("#map .plot")) }

fn planted_field(rows: Int, columns: Int) -> Field {
  var field = Field(rows, columns)
  for at in 0..field.plots.size {
    field.paint(at, :variety(at / 2 % 40 + 1))
    field.paint(at, :block(at / 12))
  }

  field
}

test "a double click on Save leaves the plot behind it alone, and a later click paints it" {
  set_time_limit(120s)
  tool = each("Plant", "Clear", "Establish")
  tab = open_example(1366, 768, tool)
  tab.click("Varieties")
  tab.click("Edit Avocet")
  wait(1s)
  click_twice(tab, "Save")
  expect tab.count(css("dialog")) == 0 and tab.is_disabled("Undo")

  wait(1s)
  point_at_plot(tab, 7, 12)
  click_here(tab)
  expect tab.texts(css("#plot-117")) == [
    match tool {
      "Plant" => "1"
      "Clear" => ""
      else => "38"
    },
  ]
  expect tab.is_enabled("Undo")
}

test "a double click on Accept gives just the preview's map, as one change" {
  set_time_limit(120s)
  tab = open_example(1920, 950, "Plant")
  old_map = plants(tab)
  tab.click("Lay out afresh")
  tab.type("Draw number", "7")
  wait_for_layout(tab)
  shown = tab.texts(css(".still-map .plot"))
  click_twice(tab, "Accept this layout")
  expect plants(tab) == shown
  point_at_plot(tab, 8, 13)
  expect tab.has_text(css("#readout"), "Godwit · row 9, plot 14")

  tab.click("Undo")
  expect plants(tab) == old_map and tab.is_disabled("Undo")
}

test "a double click on Open gives just what's in the file" {
  set_time_limit(120s)
  tab = open_example(1366, 768, "Clear")
  open_file(tab, json.encode(trial_on(planted_field(10, 14))))
  wait(1s)
  click_twice(tab, "Open")
  expect saved_field(tab) == planted_field(10, 14)
}
