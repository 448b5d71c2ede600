import test_tabs { css, open_tab }
import ./driving { open_field, open_trial, press_on_map, saved_field }
import ./rules/samples { forty_pairs, trial_of }
import ./rules/sketch { sketch }

with test_tabs

// 33 varieties make 528 pairs, and the other 7 make 21.
test "the example's verdict and problems" {
  tab = open_tab("/")
  expect tab.texts(css(".verdict h2, .verdict p"))
    == ["231 comparisons can't be made", "Shared blocks link 549 of 780 pairs of varieties."]

  expect tab.attribute(css(".verdict .bar div"), "style")?.contains("70%") == true
  expect tab.texts(css(".headline")) == [
    "Shrike, Siskin and 5 more are cut off from the rest",
    "Block G mixes wet and dry ground",
    "Heron is crowded onto wet ground",
    "Curlew is crowded onto the edge",
    "Kestrel is crowded onto the edge",
    "Firecrest is always beside Pipit",
  ]
}

test "forty varieties in pairs have a different headline for each cut-off group" {
  headlines = open_trial(forty_pairs(10)).texts(css(".headline"))
  expect headlines[0] == "V2 and V6 are cut off from the rest"
  expect headlines.size == 71 and Set.of(headlines).size == 71
}

test "a problem opens to give its figures, and folds away again" {
  (title, start) = each(
    ("Block G mixes wet and dry ground", "Wet ground has 2 of its 18 plants,"),
    ("Heron is crowded onto wet ground", "Wet ground has 2 of its 3 plots."),
    ("Kestrel is crowded onto the edge", "The edge has 3 of its 3 plots."),
  )

  tab = open_tab("/")
  tab.click(title)
  expect tab.texts(css(".explanation")) is [only] and only.starts_with(start)
  tab.click(title)
  expect tab.count(css(".explanation")) == 0 and tab.count(css(".outline-trouble")) == 0
}

test "a constant neighbor is named the right way round" {
  tab = open_field(["A1 A2 A A1 A2 A A2"])
  expect tab.texts(css(".headline")) == ["V1 is always beside V2"]
  expect tab.has_text(css(".explanation"), "Every plot of V1 touches one of V2,")
}

test "the map outlines the open problem, until painting mends it" {
  tab = open_field(["A1 A2 B3"])
  expect tab.texts(css(".headline")) == ["V3 is cut off from the rest"]
  expect tab.attribute(css(".outline-trouble .line"), "d")
    == "M106 26h40M106 66h40M106 26v40M146 26v40"

  tab.click("Block")
  press_on_map(tab, "right right space")
  expect tab.texts(css(".verdict h2")) == ["Every variety can be compared"]
  expect tab.count(css(".outline-trouble")) == 0 and tab.count(css(".all-clear")) == 1
}

test "varieties that are off the map or outside the blocks can't be compared" {
  var trial = trial_of(["A1 A1 A2 . A2 . 3"])
  trial.add_variety("Spare", 2)
  trial.edit_variety(1, "V1", 1)
  tab = open_trial(trial)
  expect tab.texts(css(".verdict p")) == ["Shared blocks link 1 of 6 pairs of varieties."]
  expect tab.texts(css(".headline"))
    == ["Spare is not on the map", "1 plant is in no block", "V1 has more plots than plants"]

  tab.click("V1 has more plots than plants")
  expect tab.texts(css(".explanation")) == ["It's in 2 plots, but you have 1 plant."]
}

test "an empty trial isn't called sound" {
  tab = open_field([". ."])
  expect tab.is_visible("Nothing to compare yet") and tab.count(css(".all-clear")) == 0
}

test "spare plants are scattered as far as there's room, and the rest are counted" {
  var trial = trial_of(["A1 A B ."])
  trial.add_variety("Spare", 3)
  tab = open_trial(trial)
  tab.click("Scatter 2 over the blocks")
  expect saved_field(tab) == sketch(["A1 A2 B2 ."])
  expect tab.texts(css(".spares"))
    == ["1 plant has no plot yet. To make more room, draw a block over empty ground."]
}
