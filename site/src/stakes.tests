import csv
import test_tabs { BrowserTab, css }
import ./driving { open_field, open_trial, press_on_map }
import ./rules/field { Field }
import ./rules/labels { Walk }
import ./rules/samples { random_trial, trial_of, trial_on }

with test_tabs

fn open_labels() -> BrowserTab {
  tab = open_field(["A1 A A2!", "~B3 4 #"])
  tab.click("Labels")
  tab
}

test "each planted plot has a label, up one row and back down the next" {
  tab = open_labels()
  expect tab.texts(css(".stakes .name")) == ["V1", "V2", "V4", "V3"]
  expect tab.texts(css(".stakes .entry")) == ["1", "2", "4", "3"]
  expect tab.texts(css(".stakes small"))[2] == "Stake 3 of 4 · Test"
  expect tab.texts(css(".stakes .place")) == [
    "Block A, row 1, plot 1",
    "Block A, row 1, plot 3",
    "No block, row 2, plot 2",
    "Block B, row 2, plot 1",
  ]

  expect tab.attribute(css(".route .line"), "d") == "M61 61H141V61H101V101H61V101"
}

test "the walk can be changed, and is saved with the trial" {
  tab = open_labels()
  tab.type("Start at", "Bottom left")
  tab.type("Walk", "Across the rows")
  tab.reload()
  tab.click("Labels")
  expect tab.texts(css(".stakes .name")) == ["V3", "V1", "V4", "V2"]
}

test "the buttons fit their panel, on a phone too" {
  tab = open_labels()
  tab.resize(each(320, 1366), 800)
  expect not tab.overflows_horizontally(css(".outputs"))
}

test "clearing the last plant leaves nothing to print" {
  tab = open_field(["1"])
  tab.click("Labels")
  expect tab.is_visible("Print 1 label")
  tab.click("Clear")
  press_on_map(tab, "space")
  expect tab.count(css(".stakes, .route")) == 0 and not tab.is_visible("Print 1 label")
}

test "the preview prints each label once, and otherwise the map is printed" {
  tab = open_labels()
  tab.click("Print 4 labels")
  tab.set_printing(true)
  expect tab.texts(css(".stakes .name")) == ["V1", "V2", "V4", "V3"]
  expect tab.is_visible(css("dialog .stakes")) and not tab.is_visible(css(".controls"))

  tab.press("escape")
  expect tab.is_visible(css("#map")) and tab.is_visible(css(".printed-key"))
  expect not tab.is_visible(css(".stakes"))
}

test "the spreadsheet has the same labels, and no name in it runs as a formula" {
  var trial = trial_of(["A1 A A2!", "~B3 4 #"])
  trial.edit_variety(4, "=1+1", 1)
  tab = open_trial(trial)
  tab.click("Labels")
  tab.click("Spreadsheet CSV")
  expect tab.downloads()[0].name == "Test labels.csv"
  expect tab.downloads()[0].body.starts_with("\u{feff}")
  expect tab.downloads()[0].text().lines() == [
    "Stake,Entry,Variety,Row,Plot,Block,Ground,Established",
    "1,1,V1,1,1,A,dry,no",
    "2,2,V2,1,3,A,dry,yes",
    `"3","4","'=1+1","2","2","","dry","no"`,
    "4,3,V3,2,1,B,wet,no",
  ]
}

// One plant of each, walked in this order.
fn open_labels_of(names: [Text]) -> BrowserTab {
  var field = Field(10, 20)
  for i in 0..names.size {
    (row, step) = (i / 20, i % 20)
    field.paint(row * 20 + if row % 2 == 0 { step } else { 19 - step }, :variety(i + 1))
  }

  var trial = trial_on(field)
  for i, name in names { trial.varieties[i].name = name }
  tab = open_trial(trial)
  tab.click("Labels")
  tab
}

fn names_in_download(tab: BrowserTab, button: Str) -> List<Text> {
  tab.click(button)
  file = tab.downloads().last() else panic("nothing was downloaded")
  csv.rows(file.text(), ',')[1..].map(row => row[2])
}

test "a label printer gets a seedling's code as it is, and a spreadsheet gets it guarded" {
  tab = open_labels_of(["12-04", "007", "1E5", "East, late", "=A1"])
  expect names_in_download(tab, "Label printer CSV")
    == ["12-04", "007", "1E5", "East, late", "'=A1"]
  expect names_in_download(tab, "Spreadsheet CSV")
    == ["'12-04", "'007", "'1E5", "East, late", "'=A1"]
  expect tab.downloads().map(it => it.name) == ["Test label printer.csv", "Test labels.csv"]
}

// Where a spreadsheet may take a cell to begin, whichever separator it's set to.
fn cell_starts(name: Str) -> List<Text> {
  name.replace(`"`, "").replace(";", ",").replace("\t", ",").split(',').list().map(it => "{it}")
}

const name_pieces = ["", "A1", "07", "E5", "'", `"`, ",", ";", "\t", " ", "=", "@", "+", "-"]

test "a label printer gets each name exactly, unless it could run as a formula" {
  set_time_limit(120s)
  first = each(name_pieces)
  names = name_pieces
    .flat_map(second => name_pieces.map(third => "{first}{second}{third}"))
    .filter(it => it != "")
  tab = open_labels_of(names)
  cells = names_in_download(tab, "Label printer CSV")
  guarded = names_in_download(tab, "Spreadsheet CSV")

  expect cells.size == names.size and guarded.map(it => csv.unescape_formula(it)) == names
  for i, name in names {
    has_sign = cell_starts(name).any(it => ["=", "@", "+", "-"].any(sign => it.starts_with(sign)))
    expect cells[i] == name or ((has_sign or name.starts_with("\t")) and cells[i] == guarded[i])
    for start in cell_starts(cells[i]) {
      expect not ["=", "@", "+A1", "-A1"].any(formula => start.starts_with(formula))
    }
  }
}

const awkward_names = ["East, late", `"Old" Wye`, "12-04", "=A1", "Žatec", "'tis", "'07"]

test "the sheet and both files each have every planted plot once, in one order" (
  seed: u32,
  walk: Walk,
) {
  set_time_limit(120s)
  var trial = random_trial(seed)
  trial.walk = walk
  for i, entry in trial.entries().first_items(awkward_names.size) {
    trial.edit_variety(entry, awkward_names[i], 900)
  }

  var planted = List<Text>()
  for at, plot in trial.field.plots {
    entry = plot.entry() else continue
    block = if plot.block is some(it) { "Block {"ABCDEFGHI"[it..it + 1]}" } else { "No block" }
    (row, column) = (at / trial.field.columns + 1, at % trial.field.columns + 1)
    planted.push("{entry} {trial.name_of(entry)}: {block}, row {row}, plot {column}")
  }

  if planted.is_empty() { return }
  tab = open_trial(trial)
  tab.click("Labels")
  tab.click("Spreadsheet CSV")
  tab.click("Label printer CSV")
  tab.click("Print {planted.size.with_noun("label", "labels")}")
  expect on_sheet(tab).sorted() == planted.sorted()
  expect in_spreadsheet(tab) == on_sheet(tab)
  expect tab.texts(css("dialog .stakes small"))
    == List.filled_by(planted.size, i => "Stake {i + 1} of {planted.size} · Test")

  // The printer's file differs from the spreadsheet's only in the names that it doesn't guard.
  var rows = csv.rows(tab.downloads()[0].text(), ',')
  for edit row in rows {
    if row[2] != "'=A1" { row[2] = csv.unescape_formula(row[2]) }
  }

  expect csv.rows(tab.downloads()[1].text(), ',') == rows
}

fn on_sheet(tab: BrowserTab) -> List<Text> {
  entries = tab.texts(css("dialog .stakes .entry"))
  names = tab.texts(css("dialog .stakes .name"))
  places = tab.texts(css("dialog .stakes .place"))
  List.filled_by(tab.count(css(".stakes li")), i => "{entries[i]} {names[i]}: {places[i]}")
}

fn in_spreadsheet(tab: BrowserTab) -> List<Text> {
  csv.rows(tab.downloads()[0].text(), ',')[1..].map(row => {
    block = if row[5] == "" { "No block" } else { "Block {row[5]}" }
    "{row[1]} {csv.unescape_formula(row[2])}: {block}, row {row[3]}, plot {row[4]}"
  })
}

// On the screen the dialog scrolls. If it did on paper, all but its first labels would be lost.
test "on paper, the sheet grows to hold the last of 900 labels" {
  set_time_limit(120s)
  var field = Field(30, 30)
  for at in 0..900 { field.paint(at, :variety(at % 200 + 1)) }
  tab = open_trial(trial_on(field))
  tab.resize(718, 1047)  // This is A4, less its margins.
  tab.click("Labels")
  tab.click("Print 900 labels")
  tab.set_printing(true)

  expect tab.count(css("dialog .stakes li")) == 900
  sheet = tab.bounding_box(css("dialog"))
  last = tab.bounding_box(css(".stakes li:last-child"))
  expect last.y + last.height <= sheet.y + sheet.height
  expect not tab.overflows_horizontally(css("dialog"))
}
