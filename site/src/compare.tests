import test_tabs { BrowserTab, css }
import ./driving { open_field, store_trial }
import ./rules/samples { trial_of }

with test_tabs

fn open_compare(lines: [Str]) -> BrowserTab {
  tab = open_field(lines)
  tab.click("Compare")
  tab
}

fn squares(tab: BrowserTab, kind: Str) -> Text {
  (tab.attribute(css("#matrix .pairs-{kind}"), "d") else "").replace("h.9v.9h-.9z", ";")
}

test "a chain is listed and drawn, with a warning where it crosses onto wet ground" {
  tab = open_compare(["A1 A2 B2 ~B3"])
  expect tab.is_visible("These are compared through a chain of 2 blocks.")
  expect tab.texts(css(".links b, .links .name")) == ["Block A", "V1", "V2", "Block B", "V2", "V3"]
  expect tab.count(css(".links small")) == 1 and tab.count(css(".links li:last-child small")) == 1
  expect tab.count(css("#map .tie")) == 2

  // Each ring starts 18 to the left of its plot's middle.
  second_tie = tab.attribute(css("#map .tie + .tie .line"), "d") else ""
  expect second_tie.contains("M108 46a") and second_tie.contains("M148 46a")
}

test "each kind of pair gets its own answer" {
  (other, answer) = each(
    ("V1", "Pick two different varieties."),
    ("V2", "These share a block, so they're compared directly."),
    ("V3", "These can't be compared. No chain of shared blocks links them."),
  )

  tab = open_compare(["A1 A2 B3 B4"])
  tab.type("Second variety", other)
  expect tab.texts(css(".answer")) == [answer]
}

// The larger group comes first, so the order is 2, 3, 4, 1.
test "the matrix colors each pair, and a square picks its pair" {
  tab = open_compare(["C1 A2 A3 B3 B4"])
  expect squares(tab, "direct") == "M1 0;M0 1;M2 1;M1 2;"
  expect squares(tab, "chained") == "M2 0;M0 2;"
  expect squares(tab, "apart") == "M3 0;M3 1;M3 2;M0 3;M1 3;M2 3;"

  tab.point_at(css("#matrix"), 2.8, 0.8)
  tab.pointer_down()
  tab.pointer_up()
  expect tab.texts(css(".links .name")) == ["V2", "V3", "V3", "V4"]
}

test "one variety has nothing to be compared with" {
  expect open_compare(["A1"]).is_visible("Add at least two varieties to compare them.")
}

test "another pair is shown if one of the chosen two is removed" {
  tab = open_compare(["A1 A2 A3"])
  tab.type("Second variety", "V2")
  store_trial(tab, trial_of(["A1 A A3"]))
  expect tab.texts(css(".links .name")) == ["V1", "V3"]
}
