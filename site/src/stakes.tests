import test_tabs { BrowserTab, css }
import ./driving { open_field, open_trial, press_on_map }
import ./rules/samples { trial_of }

with test_tabs

fn open_labels() -> BrowserTab {
  tab = open_field(["A1 A A2!", "~B3 4 #"])
  tab.click("Labels")
  tab
}

test "each planted plot has a label, up one row and back down the next" {
  tab = open_labels()
  expect tab.texts(css(".stakes .name")) == ["V1", "V2", "V4", "V3"]
  expect tab.texts(css(".stakes .entry")) == ["1", "2", "4", "3"]
  expect tab.texts(css(".stakes small"))[2] == "Stake 3 of 4 · Test"
  expect tab.texts(css(".stakes .place")) == [
    "Block A, row 1, plot 1",
    "Block A, row 1, plot 3",
    "No block, row 2, plot 2",
    "Block B, row 2, plot 1",
  ]

  expect tab.attribute(css(".route .line"), "d") == "M61 61H141V61H101V101H61V101"
}

test "the walk can be changed, and is saved with the trial" {
  tab = open_labels()
  tab.type("Start at", "Bottom left")
  tab.type("Walk", "Across the rows")
  tab.reload()
  tab.click("Labels")
  expect tab.texts(css(".stakes .name")) == ["V3", "V1", "V4", "V2"]
}

test "clearing the last plant leaves nothing to print" {
  tab = open_field(["1"])
  tab.click("Labels")
  expect tab.is_visible("Print 1 label")
  tab.click("Clear")
  press_on_map(tab, "space")
  expect tab.count(css(".stakes, .route")) == 0 and not tab.is_visible("Print 1 label")
}

test "the preview prints each label once, and otherwise the map is printed" {
  tab = open_labels()
  tab.click("Print 4 labels")
  tab.set_printing(true)
  expect tab.texts(css(".stakes .name")) == ["V1", "V2", "V4", "V3"]
  expect tab.is_visible(css("dialog .stakes")) and not tab.is_visible(css(".controls"))

  tab.press("escape")
  expect tab.is_visible(css("#map")) and tab.is_visible(css(".printed-key"))
  expect not tab.is_visible(css(".stakes"))
}

test "the spreadsheet has the same labels, and no name in it runs as a formula" {
  var trial = trial_of(["A1 A A2!", "~B3 4 #"])
  trial.edit_variety(4, "=1+1", 1)
  tab = open_trial(trial)
  tab.click("Labels")
  tab.click("Download CSV")
  expect tab.downloads()[0].name == "Test labels.csv"
  expect tab.downloads()[0].body.starts_with("\u{feff}")
  expect tab.downloads()[0].text().lines() == [
    "Stake,Entry,Variety,Row,Plot,Block,Ground,Established",
    "1,1,V1,1,1,A,dry,no",
    "2,2,V2,1,3,A,dry,yes",
    `"3","4","'=1+1","2","2","","dry","no"`,
    "4,3,V3,2,1,B,wet,no",
  ]
}
