import test_tabs { css, open_tab }
import ./driving { open_trial, point_at_plot, wait_for_swaps }
import ./rules/field { Field }
import ./rules/samples { trial_on }

with test_tabs

test "the first visit draws the example's plants, ground and blocks" {
  tab = open_tab("/")
  expect tab.count(css("#map .cone")) == 120
  expect tab.count(css("#map .established")) == 9
  expect tab.count(css("#map .ground-wet")) == 18
  expect tab.texts(css("#map .cone"))[..4] == ["6", "17", "10", "7"]
  expect tab.attribute(css("#plot-17"), "transform") == "translate(126 86)"
  expect tab.texts(css(".block-tag")) == ["A", "B", "C", "D", "E", "F", "G", "H", "I"]
}

test "the example says what it is, and there's help" {
  tab = open_tab("/")
  expect tab.is_visible(css(".welcome"))
  tab.click("Help")
  expect tab.has_text(css("dialog"), "A block is a group of plots")
  tab.click("Close")
  wait_for_swaps(tab)
  tab.click("Make swap 1")
  expect not tab.is_visible(css(".welcome"))
}

test "a breeder goes from an empty field to her labels" {
  tab = open_tab("/")
  tab.resize(1366, 800)
  tab.click("New trial")
  tab.click("Start")
  tab.click("Add your varieties")
  tab.type(css("textarea"), "Fuggle\nGolding\nSaaz, 2")
  tab.click("Add")
  expect tab.is_visible("3 comparisons can't be made")

  tab.click("Block")
  point_at_plot(tab, 1, 1)
  tab.pointer_down()
  point_at_plot(tab, 4, 4)
  tab.pointer_up()
  tab.click("Scatter 8 over the blocks")
  expect tab.is_visible("Every variety can be compared")

  tab.click("Labels")
  expect tab.texts(css(".stakes .entry")).sorted() == ["1", "1", "1", "2", "2", "2", "3", "3"]
}

// Each block has four varieties to itself, which makes 50 groups of 6 pairs.
test "the largest field, with the most varieties, is checked and labeled" {
  set_time_limit(120s)
  var field = Field(30, 30)
  for at in 0..900 {
    field.paint(at, :variety(at % 200 + 1))
    field.paint(at, :block(at % 50))
  }

  tab = open_trial(trial_on(field))
  expect tab.texts(css(".verdict p")) == ["Shared blocks link 300 of 19,900 pairs of varieties."]
  tab.click("Labels")
  expect tab.count(css(".stakes li")) == 900
}

test "every tab fits a phone" {
  tab = open_tab("/")
  tab.resize(360, 740)
  for name in ["Checks", "Compare", "Varieties", "Labels"] {
    tab.click(name)
    expect not tab.overflows_horizontally(css("html"))
  }
}

test "random use never breaks the page" {
  set_time_limit(120s)
  open_tab("/").run_random_steps(60)
}
