import test_tabs { css }
import ./driving { open_field, open_plan, open_trial, wait_for_layout, wait_for_swaps }
import ./rules/samples { forty_pairs, stocked }

with test_tabs

const hint = "Try a fresh layout"

test "a plan gives the figures that Checks gives once it's made" {
  set_time_limit(120s)
  tab = open_trial(forty_pairs(10))
  open_plan(tab)
  expect tab.texts(css(".outcome")) == ["That leaves 180 of 780 pairs linked, and 31 problems."]
  expect tab.count(css("dialog .afresh-hint")) == 1

  tab.click(css("dialog .primary"))
  expect tab.texts(css(".verdict p")) == ["Shared blocks link 180 of 780 pairs of varieties."]
  expect tab.count(css(".headline")) == 31
}

test "a plan that leaves no problem doesn't point to a fresh layout, and nor does its problem" {
  tab = open_field(["~A1 B B2"])
  open_plan(tab)
  expect tab.texts(css(".outcome")) == ["That leaves 1 of 1 pair linked, and 0 problems."]
  expect not tab.is_visible(hint)
}

test "a fresh layout takes the place of a plan that finds no swap" {
  tab = open_field(["A1 A2 B3"])
  open_plan(tab)
  expect tab.texts(css(".outcome")) == ["That leaves 1 of 3 pairs linked, and 1 problem."]
  tab.click(css("dialog .afresh-hint button"))
  wait_for_layout(tab)
  expect tab.texts(css("dialog h2")) == ["A fresh layout"] and tab.is_visible("Accept this layout")
}

test "a problem that has no swap points to a fresh layout, even if its kind never has one" {
  tab = open_trial(
    each(stocked(["A1 A2 B3"], [1, 1, 1]), stocked(["A1 ~A1 A"], [2]), stocked(["A"], [1]))
  )
  wait_for_swaps(tab)
  tab.click(hint)
  wait_for_layout(tab)
  expect tab.is_visible("Accept this layout")
}

test "nothing points to a fresh layout if no plant can move" {
  tab = open_field([each("A1! A2! B3! B", "1 2")])
  open_plan(tab)
  expect tab.count(css(".no-swap, .outcome")) == 2 and not tab.is_visible(hint)
}
