import test_tabs { css, open_tab }
import ./driving {
  open_field, open_plan, open_trial, press_on_map, saved_field, store_trial, wait_for_swaps,
}
import ./rules/example { example_trial }
import ./rules/samples { established_example, forty_pairs, trial_of, trial_on }
import ./rules/sketch { sketch }
import ./rules/trial { Trial }

with test_tabs

const two_groups = ["A1! A2! A1 # B4 B3! B4!"]
const no_swap = "No harmless swap was found. Try adding plants, or redrawing the blocks."

test "a suggestion names its plots and its gains, is drawn, and can be made and undone" {
  tab = open_field(two_groups)
  wait_for_swaps(tab)
  expect tab.texts(css(".swap b, .swap small, .gains")) == [
    "V4",
    "row 1, plot 5",
    "V1",
    "row 1, plot 3",
    "Links 4 more pairs. Parts V1 from V2. Parts V4 from V3.",
  ]

  // Each ring starts 18 to the left of its plot's middle.
  tie = tab.attribute(css(".tie .line"), "d") else ""
  expect tie.contains("M188 46a") and tie.contains("M108 46a")

  tab.click("Make swap 1")
  expect saved_field(tab) == sketch(["A1! A2! A4 # B1 B3! B4!"])
  tab.click("Undo")
  expect saved_field(tab) == sketch(two_groups)
}

test "the map shows whichever suggestion has the focus, and that's the one that's made" {
  tab = open_field(["~A1 A A"])
  wait_for_swaps(tab)
  expect tab.attribute(css(".tie .line"), "d")?.contains("M68 46a") == true
  tab.focus("Make swap 2")
  expect tab.attribute(css(".tie .line"), "d")?.contains("M108 46a") == true
  tab.press("enter")
  expect saved_field(tab) == sketch(["~A A A1"])
}

test "a double click doesn't also make the swap that takes the first one's place" {
  tab = open_field(["~A1 ~A1 ~A1 ~A1 B B"])
  tab.resize(1366, 800)
  wait_for_swaps(tab)
  tab.double_click("Make swap 1")
  expect saved_field(tab) == sketch(["~A1 ~A1 ~A1 ~A B1 B"])
}

test "it says so when established plants leave nothing to swap" {
  tab = open_field(["A1! A2! B3!"])
  wait_for_swaps(tab)
  expect tab.count(css(".no-swap")) == 1 and tab.count(css(".swap")) == 0
  open_plan(tab)
  expect tab.has_text(css("dialog"), "No swap was found")
}

test "a group that's all established is linked by a plant from outside it" {
  tab = open_trial(established_example())
  wait_for_swaps(tab)
  tab.click("Make swap 1")
  expect tab.texts(css(".verdict p")) == ["Shared blocks link 780 of 780 pairs of varieties."]
}

test "an established group with no empty plot has no swap" {
  tab = open_field(["A1 A2 A1 A2 A", "B3! B4! # B3! B4!"])
  wait_for_swaps(tab)
  expect tab.texts(css(".no-swap, .swap")) == [no_swap]
}

test "a swap that frees one of two neighbors says which stays beside the other, in a plan too" {
  tab = open_field(["A1! A2! A1!", "A A A2"])
  words = "Gives V2 a plot away from V1, but V1 stays always beside V2."
  wait_for_swaps(tab)
  expect tab.texts(css(".swap b, .swap small, .gains"))
    == ["V2", "row 2, plot 3", "Empty plot", "row 2, plot 2", words]

  open_plan(tab)
  expect tab.texts(css("dialog .gains")) == [words]
  tab.click("Make 1 swap")
  expect tab.texts(css(".headline")) == ["V1 is always beside V2"]
}

test "a plant isn't moved to a dry block's wet plot, if a dry plot would do" {
  tab = open_field(["A1 A A A", "A1! ~A A A", "A A A A"])
  wait_for_swaps(tab)
  expect tab.texts(css(".headline")) == ["V1 is crowded onto the edge"]
  tab.click("Make swap 1")
  expect tab.texts(css(".headline")) == []
}

test "no swap is offered that would mix a block's wet and dry ground, nor is it planned" {
  tab = open_field(["B1 B B", "B1! ~B B", "B B B"])
  wait_for_swaps(tab)
  expect tab.texts(css(".headline, .no-swap, .swap")) == ["V1 is crowded onto the edge", no_swap]

  open_plan(tab)
  expect tab.has_text(css("dialog"), "No swap was found") and tab.count(css(".swap")) == 0
}

test "a block's only plant may move to its wet ground" {
  tab = open_field(["B1 B B", "A1! ~B B", "B B B"])
  wait_for_swaps(tab)
  expect tab.texts(css(".swap b, .swap small, .swap p"))
    == ["V1", "row 1, plot 1", "Empty plot", "row 2, plot 2", "Moves V1 off the edge."]
}

test "a block isn't mixed even if that's the only way to link a group" {
  tab = open_field(["A1 A2 A1 A2 #", "B3! B4! ~B B3! B4!"])
  wait_for_swaps(tab)
  expect tab.texts(css(".open .headline, .no-swap, .swap"))
    == ["V3 and V4 are cut off from the rest", no_swap]

  open_plan(tab)
  tab.click(css("dialog .primary"))
  expect tab.texts(css(".verdict p")) == ["Shared blocks link 2 of 6 pairs of varieties."]
  expect not tab.texts(css(".headline")).any(it => it.contains("mixes wet and dry ground"))
}

test "a block that's already mixed may take another plant" {
  tab = open_field(["A1 A2 A1 A2 #", "~B3! B4! ~B B3! B4!"])
  wait_for_swaps(tab)
  expect tab.is_visible("Block B mixes wet and dry ground")
  expect tab.texts(css(".swap b, .swap small"))
    == ["V1", "row 1, plot 1", "Empty plot", "row 2, plot 3"]
  expect tab.texts(css(".swap p")) is [gains] and gains.starts_with("Links 4 more pairs.")
}

test "painting doesn't wait for the search, and the old answer isn't shown meanwhile" {
  tab = open_field(["~A1 A"])
  wait_for_swaps(tab)
  tab.click("Establish")
  for answer in [".no-swap", ".swap"] {
    press_on_map(tab, "space")
    expect tab.is_visible("Looking for swaps…") and tab.count(css(".swap, .tie, .no-swap")) == 0
    wait_for_swaps(tab)
    expect tab.count(css(answer)) == 1 and tab.count(css(".swap, .no-swap")) == 1
  }
}

test "a problem isn't shown the swaps of the one that was open before it" {
  tab = open_tab("/")
  wait_for_swaps(tab)
  tab.click("Heron is crowded onto wet ground")
  expect tab.count(css(".swap")) == 0
  wait_for_swaps(tab)
  expect tab.texts(css(".gains")).count(it => it.contains("Moves Heron off wet ground.")) == 2
}

test "the whole plan is made at once, and undone at once" {
  tab = open_tab("/")
  open_plan(tab)
  expect tab.count(css("dialog .swap")) > 1
  tab.click(css("dialog .primary"))
  expect tab.texts(css(".headline")) == ["Block G mixes wet and dry ground"]
  tab.click("Undo")
  expect saved_field(tab) == example_trial().field
}

test "a printed plan has its swaps and what they leave, but not the buttons of the screen" {
  tab = open_tab("/")
  open_plan(tab)
  expect tab.is_visible("Make 4 swaps") and tab.is_visible("Close")
  tab.set_printing(true)
  expect tab.count(css("dialog .swap")) == 4 and tab.is_visible(css(".outcome"))
  expect not tab.is_visible("Make 4 swaps") and not tab.is_visible("Close")
}

test "each step of a plan is described as the steps before it leave the field" {
  tab = open_field(["A A3 ~B4 C2 D1"])
  open_plan(tab)
  expect tab.count(css("dialog .swap")) == 2
  expect tab.texts(css("dialog .swap b")) == ["V2", "Empty plot", "V4", "Empty plot"]
  expect tab.texts(css("dialog .swap small")).last() == "row 1, plot 4"
  expect tab.texts(css("dialog .gains")) == ["Links 1 more pair.", "Moves V4 off wet ground."]
}

test "a plan starts again if another tab changes the trial, and closing it changes nothing" {
  tab = open_field(two_groups)
  tab.click("Suggest swaps for all")
  store_trial(tab, trial_of(["~A7 A"]))
  wait_for_swaps(tab)
  expect tab.texts(css("dialog .swap b")) == ["V7", "Empty plot"]
  tab.click("Close")
  expect saved_field(tab) == sketch(["~A7 A"])
}

// One row of plants, in the largest grid. The ground after the first `usable` plots is unusable.
fn trial_of_size(usable: Int, row: Str) -> Trial {
  var field = sketch([row]).resized(30, 30) else panic("no plant is cut off")
  for at in usable..900 { field.paint(at, :ground(:unusable)) }
  trial_on(field)
}

// The page says this only if it has no worker, which test/no_worker.mjs tries.
const not_every_swap = "The search didn't try every swap"

test "on a field of any size, finding no swap is a reason to add plants" {
  tab = open_trial(trial_of_size(each(200, 201, 900), "A1 A2 B3 B4"))
  wait_for_swaps(tab)
  expect tab.texts(css(".no-swap")) == [no_swap]

  open_plan(tab)
  expect tab.has_text(css("dialog"), "No swap was found")
  expect not tab.has_text(css("dialog"), not_every_swap)
}

test "on a field of any size, swaps are found, and none is said to be left untried" {
  tab = open_trial(trial_of_size(each(200, 201, 900), "A1 A1 A2 B3! B"))
  wait_for_swaps(tab)
  expect tab.count(css(".swap")) == 2 and not tab.has_text(css(".findings"), not_every_swap)

  open_plan(tab)
  expect tab.texts(css("dialog .gains")) == ["Links 2 more pairs."]
  expect not tab.has_text(css("dialog"), not_every_swap)
}

test "bare rows that make a field 208 plots don't cut its plan short" {
  set_time_limit(120s)
  tab = open_trial(forty_pairs(each(10, 26)))
  open_plan(tab)
  expect not tab.has_text(css("dialog"), not_every_swap)
  tab.click(css("dialog .primary"))
  expect tab.texts(css(".verdict p")) == ["Shared blocks link 180 of 780 pairs of varieties."]
}
