import json
import test_tabs { css }
import ./driving {
  choose, open_field, open_file, open_trial, saved_field, saved_trial, store_trial,
}
import ./rules/example { example_trial }
import ./rules/samples { random_trial, trial_of }
import ./rules/sketch { sketch }
import ./rules/trial { Trial }

with test_tabs

test "a new trial is an empty field, and Undo brings back the old one" {
  tab = open_field(["A1!"])
  tab.click("New trial")
  tab.type("Name", " Top Garden ")
  tab.type("Rows", "2")
  tab.type("Plots in a row", "3")
  tab.click("Start")
  expect tab.texts(css("h1")) == ["Top Garden"] and saved_trial(tab).varieties.is_empty()
  expect saved_field(tab) == sketch([". . .", ". . ."])
  tab.click("Undo")
  expect saved_trial(tab) == trial_of(["A1!"])
}

test "a blank name or an impossible size starts nothing" {
  (label, text) = each(("Name", "  "), ("Rows", "31"), ("Plots in a row", ""))
  tab = open_field(["A1"])
  tab.click("New trial")
  tab.type(label, text)
  tab.click("Start")
  expect saved_trial(tab) == trial_of(["A1"]) and tab.count(css("dialog")) == 1
}

test "a field can be resized, but not through an established plant" {
  tab = open_field(["1 2! 1"])
  choose(tab, "Name and size…")
  tab.type("Name", "Shorter")
  tab.type("Rows", "2")
  tab.type("Plots in a row", "1")
  tab.click("Save")
  expect tab.is_visible("That would cut off an established plant.")
  expect saved_trial(tab) == trial_of(["1 2! 1"])

  tab.type("Plots in a row", "2")
  tab.click("Save")
  expect saved_field(tab) == sketch(["1 2!", ". ."]) and saved_trial(tab).name == "Shorter"
}

test "renaming doesn't cut off the plots that another tab has just added" {
  tab = open_field(["1 2"])
  choose(tab, "Name and size…")
  store_trial(tab, trial_of(["1 2 3 4"]))
  tab.type("Name", "Top Garden")
  tab.click("Save")
  expect tab.texts(css("h1, #map .cone")) == ["Top Garden", "1", "2", "3", "4"]
}

test "saving an untouched form changes nothing, whatever another tab did while it was open" {
  set_time_limit(120s)
  tab = open_field(["1 2 3", "1 2 3"])
  (first, second) = each(("More", "Name and size…"), ("Varieties", "Edit V1"))
  tab.click(first)
  tab.click(second)
  expect tab.is_visible("Save")

  newer = Trial { ..random_trial(u32(each(0..6))), name: each("Test", "Renamed") }
  store_trial(tab, newer)

  // A form may close instead of catching up.
  if tab.is_visible("Save") { tab.click("Save") }
  expect saved_trial(tab) == newer and tab.count(css("dialog")) == 0
}

test "a trial comes back from its file, after the example has taken its place" {
  tab = open_field(["~A1! B2 #"])
  choose(tab, "Save to a file")
  choose(tab, "Open the example")
  tab.click("Open")
  expect saved_trial(tab) == example_trial()

  open_file(tab, tab.downloads()[0].text())
  tab.click("Open")
  expect saved_trial(tab) == trial_of(["~A1! B2 #"])
}

test "backing out of opening a trial keeps the one that's there" {
  tab = open_field(["A1"])
  choose(tab, "Open the example")
  tab.press("escape")
  expect saved_trial(tab) == trial_of(["A1"])
}

test "a file that isn't a sound trial is refused" {
  sound = json.encode(trial_of(["A2 A"]))
  tab = open_field(["A1"])
  open_file(
    tab,
    each(
      "hops",
      sound.replace(`"rows":1`, `"rows":2`),
      sound.replace(`"entry":2,"name"`, `"entry":3,"name"`),
    ),
  )

  expect tab.is_visible("That file isn't a trial that this page saved.")
  expect saved_trial(tab) == trial_of(["A1"])
}

// A trial as someone might leave it after editing its file.
fn trial_naming(names: [Str]) -> Trial {
  var trial = trial_of(["A1 A2 A3 A4"])
  for i, name in names { trial.varieties[i].name = name }
  trial
}

test "a file that gives two varieties one name is refused" {
  tab = open_field(["A1"])
  open_file(tab, json.encode(trial_naming(["Wren", "wren"])))
  expect tab.is_visible("That file has two varieties called Wren, so it wasn't opened.")
  expect saved_trial(tab) == trial_of(["A1"]) and tab.count(css("dialog")) == 0

  open_file(tab, json.encode(trial_naming(["Wren", "Wren 2"])))
  tab.click("Open")
  expect saved_trial(tab) == trial_naming(["Wren", "Wren 2"])
}

test "a file's names are refused just when they would be if they were typed" {
  set_time_limit(120s)
  (name, other) = each(
    ("Wren", "Wren"),
    ("Wren", "WREN"),
    ("Wren", " Wren\u{a0}"),
    ("Wren", "\u{feff}wren"),
    ("Žatec", "z\u{30c}atec"),
    ("Žatec", "Zatec"),
    ("Wren 2", "Wren  2"),
    ("007", "7"),
  )

  (first, second) = each((1, 2), (1, 4), (3, 4))
  var typed = trial_naming([])
  typed.edit_variety(first, name, 1)
  var edited = copy typed
  edited.varieties[second - 1].name = other

  tab = open_field(["A1"])
  open_file(tab, json.encode(edited))
  typed.edit_variety(second, other, 1) catch _ {
    expect tab.has_text(css(".toast"), "called {name},") and tab.count(css("dialog")) == 0
    expect saved_trial(tab) == trial_of(["A1"])
    return
  }

  tab.click("Open")
  expect saved_trial(tab) == edited
}

test "a saved trial with two Wrens still loads, and one can be renamed" {
  tab = open_trial(trial_naming(["Wren", "Wren"]))
  tab.reload()
  tab.click("Varieties")
  expect tab.texts(css(".variety-table .name")) == ["Wren", "Wren", "V3", "V4"]
  tab.click(css(".variety-table button", text: "2 Wren"))
  tab.type("Name", "Teal")
  tab.click("Save")
  expect saved_trial(tab) == trial_naming(["Wren", "Teal"])
}
