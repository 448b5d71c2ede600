import test_tabs { BrowserTab, css }
import ./driving {
  choose, open_field, open_file, open_trial, press_on_map, saved_trial, wait_for_swaps,
}
import ./rules/samples { trial_of, with_standards }

with test_tabs

fn toggle_standard(tab: BrowserTab, name: Str) {
  tab.click("Varieties")
  tab.click("Edit {name}")
  tab.click("A standard, to grow in every block")
  tab.click("Save")
}

test "a standard has a star in the lists, and on each of its plots" {
  tab = open_field(["A1 A2 A3 A2!"])
  expect tab.count(css("#map .star, .entry-chip .star")) == 0
  toggle_standard(tab, "V2")
  expect tab.count(css("#map .star")) == 2 and tab.count(css("#plot-1 .star, #plot-3 .star")) == 2
  expect tab.texts(css(".toolbox button:has(.star) .name, tbody button:has(.star) .name"))
    == ["V2", "V2"]
  expect tab.is_visible("V2, standard, 2 of 2 placed")

  press_on_map(tab, "right")
  expect tab.texts(css("#readout")) == ["V2 · row 1, plot 2 · block A · edge · standard"]
  tab.click("Compare")
  expect tab.texts(css("option"))[..3] == ["V1", "V2 ★", "V3"]
}

test "the printed map and its key have the stars too" {
  tab = open_trial(with_standards(trial_of(["A1 A2"]), [2]))
  tab.set_printing(true)
  expect tab.is_visible(css("#plot-1 .star")) and tab.is_visible(css(".legend .star"))
  expect tab.is_visible(css(".printed-key li:last-child .star"))
  expect tab.count(css(".printed-key .star")) == 1
}

test "a star stays inside its line of the key, so that the top of a page can't slice it" {
  tab = open_trial(with_standards(trial_of(["A1"]), [1]))
  tab.set_printing(true)
  expect tab.bounding_box(css(".printed-key .star")).y >= tab.bounding_box(css(".printed-key li")).y
}

test "any varieties can be marked or unmarked, and each change is undone by itself" {
  tab = open_field(["A1 A2 A3"])
  for name in ["V1", "V3", "V1"] { toggle_standard(tab, name) }
  expect saved_trial(tab).standards() == [3]
  tab.click("Undo")
  expect saved_trial(tab).standards() == [1, 3]
}

test "a mark survives a reload, a rename, and saving to a file and opening it" {
  tab = open_field(["A1 A2"])
  toggle_standard(tab, "V2")
  tab.reload()
  tab.click("Varieties")
  tab.click("Edit V2")
  tab.type("Name", "Cascade")
  tab.click("Save")
  choose(tab, "Save to a file")
  choose(tab, "Open the example")
  tab.click("Open")
  expect tab.count(css("#map .star")) == 0

  open_file(tab, tab.downloads()[0].text())
  tab.click("Open")
  expect tab.texts(css(".toolbox button:has(.star) .name")) == ["Cascade"]
}

test "a missing standard's problem counts the blocks that lack it, and outlines them" {
  var trial = with_standards(trial_of(["A1 A2 B2 B C D2"]), [1])
  trial.edit_variety(1, "Cascade", 1)
  tab = open_trial(trial)
  expect tab.texts(css(".headline, .explanation")) == [
    "Cascade is missing from 2 blocks",
    "The plants in blocks B and D have no Cascade to be judged against.",
  ]

  expect tab.attribute(css(".outline-trouble .line"), "d")
    == "M106 26h40M106 66h40M106 26v40M146 26h40M146 66h40M186 26v40"
      + "M226 26h40M226 66h40M226 26v40M266 26v40"
}

test "a swap brings a standard into a block that lacks it, and says so" {
  trial = trial_of(["A1! A2! A3! A1 B4! B B5! B2!"])
  expect open_trial(trial).count(css(".headline")) == 0

  tab = open_trial(with_standards(trial, [1]))
  wait_for_swaps(tab)
  expect tab.texts(css(".headline, .swap b, .swap small, .gains")) == [
    "V1 is missing from 1 block",
    "V1",
    "row 1, plot 4",
    "Empty plot",
    "row 1, plot 6",
    "Leaves V1 missing from fewer blocks.",
  ]

  tab.click("Make swap 1")
  expect tab.count(css(".headline")) == 0
}

test "no swap is offered that would start a block without the standard" {
  is_marked = each(true, false)
  var trial = trial_of(["A1! A2 A2", "A B A", "A A A"])
  trial.mark_standard(1, is_marked)
  tab = open_trial(trial)
  tab.click("V2 is crowded onto the edge")
  wait_for_swaps(tab)
  expect tab.count(css(".no-swap")) == Int(is_marked)
  expect tab.texts(css(".swap small")).has("row 2, plot 2") == not is_marked
}

const before_standards = `{"name":"Test","varieties":[{"entry":1,"name":"V1","plants":1}],`
  + `"field":{"rows":1,"columns":1,"plots":[{"ground":"dry","block":0,`
  + `"plant":{"entry":1,"is_established":true}}]},"walk":{"start":"top_left","lanes":"rows"}}`

test "a file or a save from before there were standards opens with none" {
  tab = open_trial(with_standards(trial_of(["A1 A2"]), [1]))
  if each(true, false) {
    open_file(tab, before_standards)
    tab.click("Open")
  } else {
    tab.store(:unsent, "trial", before_standards)
    tab.reload()
  }

  expect saved_trial(tab) == trial_of(["A1!"])
  expect tab.texts(css("#map .cone")) == ["1"] and tab.count(css("#map .star")) == 0
}
