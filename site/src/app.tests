import test_tabs { css, open_tab }

with test_tabs

test "the first visit draws the example's plants, ground and blocks" {
  tab = open_tab("/")
  expect tab.count(css("#map .cone")) == 120
  expect tab.count(css("#map .established")) == 9
  expect tab.count(css("#map .ground-wet")) == 18
  expect tab.texts(css("#map .cone"))[..4] == ["6", "17", "10", "7"]
  expect tab.attribute(css("#plot-17"), "transform") == "translate(126 86)"
  expect tab.texts(css(".block-tag")) == ["A", "B", "C", "D", "E", "F", "G", "H", "I"]
}
