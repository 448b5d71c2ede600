import test_tabs { BrowserTab, css }
import ./driving { open_field, saved_field, saved_trial, store_trial }
import ./rules/samples { trial_of }
import ./rules/sketch { sketch }

with test_tabs

fn open_varieties(lines: [Str]) -> BrowserTab {
  tab = open_field(lines)
  tab.click("Varieties")
  tab
}

fn listed(tab: BrowserTab) -> List<Text> {
  saved_trial(tab).varieties.map(it => "{it.name} × {it.plants}")
}

test "the table counts each variety's plots, and marks what's more than its share" {
  tab = open_varieties(["B1 A1 A1 .", ". ~A1 ~C2 .", ". . . ."])
  expect tab.texts(css("tbody td:not(:first-child)"))
    == ["A B", "4", "3", "1", "C", "1", "0", "1 (crowded)"]
}

test "the table sorts by the counts that it shows" {
  tab = open_varieties(["~1 2 2"])
  tab.click(css("th button", text: "Wet"))
  expect tab.texts(css("tbody .name")) == ["V2", "V1"]
}

test "a list with a name that's taken adds nothing, and can be mended and sent again" {
  tab = open_varieties(["1"])
  tab.click("Add varieties")
  tab.type(css("textarea"), "Fuggle\nv1")
  tab.click("Add")
  expect tab.is_visible("There's already a variety called V1.") and listed(tab) == ["V1 × 1"]

  tab.type(css("textarea"), "Fuggle\nGolding, 5")
  tab.type("Plants of each", "4")
  tab.click("Add")
  expect listed(tab) == ["V1 × 1", "Fuggle × 4", "Golding × 5"] and tab.count(css("dialog")) == 0
}

test "a line from a CSV file is quoted and refused, and the list stays to be mended" {
  set_time_limit(120s)
  tab = open_varieties(["1"])
  tab.click("Add varieties")
  for line in [
    "Cascade,5,wet",
    "Cascade,5,",
    "Cascade;5",
    "Cascade,2.5",
    "Name,Plants",
    `"Saaz",4`,
    "East, late",
  ] {
    tab.type(css("textarea"), "Fuggle,2\n{line}")
    tab.click("Add")
    expect listed(tab) == ["V1 × 1"] and tab.value(css("textarea")) == "Fuggle,2\n{line}"
    expect tab.has_text(css("dialog .alert"), "“{line}”")
    expect tab.has_text(css("dialog .alert"), "A line should be a name")
  }

  tab.type(css("textarea"), "Bittern, 5\nSaaz,\nFuggle\nEast, late\t2")
  tab.click("Add")
  expect listed(tab) == ["V1 × 1", "Bittern × 5", "Saaz × 3", "Fuggle × 3", "East, late × 2"]
}

test "nothing is added while the number of plants is missing or wrong" {
  tab = open_varieties(["1"])
  tab.click("Add varieties")
  tab.type(css("textarea"), "Fuggle")
  for plants in ["", "0", "few"] {
    tab.type("Plants of each", plants)
    tab.click("Add")
    expect listed(tab) == ["V1 × 1"] and tab.value(css("textarea")) == "Fuggle"
  }
}

test "an edit that's given up doesn't leak into the next one" {
  tab = open_varieties(["1 2"])
  tab.click("Edit V1")
  tab.type("Plants you have", "9")
  tab.click("Cancel")
  tab.click("Edit V2")
  tab.type("Name", "Saaz")
  tab.click("Save")
  expect listed(tab) == ["V1 × 1", "Saaz × 1"]
}

test "a variety can be removed, unless it has an established plant" {
  tab = open_varieties(["1 2! 2"])
  for name in ["V1", "V2"] {
    tab.click("Edit {name}")
    tab.click("Remove this variety")
  }

  expect tab.is_visible("V2 has an established plant. Unmark that first.")
  expect saved_field(tab) == sketch([". 2! 2"])
}

test "the form closes if another tab removes its variety" {
  tab = open_varieties(["1 2"])
  tab.click("Edit V1")
  store_trial(tab, trial_of([". 2"]))
  expect tab.count(css("dialog")) == 0
}

test "a typed list is kept until it's added, however its dialog goes" {
  tab = open_field(["."])
  tab.click("Add your varieties")
  tab.type(css("textarea"), "Fuggle\nGolding, 5")
  match each("Escape", "Cancel", "a reload", "another tab") {
    "Escape" => tab.press("escape")
    "Cancel" => tab.click("Cancel")
    "a reload" => tab.reload()
    else => store_trial(tab, trial_of(["1"]))
  }

  tab.click("Varieties")
  tab.click("Add varieties")
  expect tab.value(css("textarea")) == "Fuggle\nGolding, 5"
  tab.click("Add")
  expect listed(tab) is [.., "Fuggle × 3", "Golding × 5"]
  tab.click("Add varieties")
  expect tab.value(css("textarea")) == ""
}
