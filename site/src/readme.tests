// README.md's worked example, step by step. If one of them changes, change the other.
import test_tabs { BrowserTab, css, open_tab }
import ./driving { point_at_plot, wait_for_layout }

with test_tabs

fn drag_along_row(tab: BrowserTab, row: Int) {
  point_at_plot(tab, row, 0)
  tab.pointer_down()
  point_at_plot(tab, row, 2)
  tab.pointer_up()
}

test "the worked example goes from a new trial to its labels, as README.md shows" {
  set_time_limit(120s)
  tab = open_tab("/")
  tab.resize(1366, 800)
  tab.click("New trial")
  tab.type("Name", "Top Garden")
  tab.type("Rows", "2")
  tab.type("Plots in a row", "3")
  tab.click("Start")

  tab.click("Add your varieties")
  tab.type(css("textarea"), "Cascade, 2\nWren, 1\nTeal, 1\nPipit, 1\nHeron, 1")
  tab.click("Add")
  expect tab.texts(css(".verdict h2")) == ["10 comparisons can't be made"]

  tab.click("Block")
  drag_along_row(tab, 0)
  tab.click("New block")
  drag_along_row(tab, 1)
  expect tab.texts(css(".block-tag")) == ["A", "B"]

  tab.click("Lay out afresh")
  tab.type("Draw number", "7")
  wait_for_layout(tab)
  expect tab.texts(css("dialog dd")) == ["0 now, 10 after", "1 now, 0 after"]
  tab.click("Accept this layout")
  expect tab.texts(css(".verdict h2")) == ["Every variety can be compared"]

  tab.click("Compare")
  tab.type("First variety", "Wren")
  tab.type("Second variety", "Heron")
  expect tab.texts(css(".answer")) == ["These are compared through a chain of 2 blocks."]
  expect tab.texts(css(".links .name")) == ["Wren", "Cascade", "Cascade", "Heron"]

  tab.click("Labels")
  tab.click("Print 6 labels")
  expect tab.texts(css("dialog .stakes li > *")).chunks(4).map(it => it.join(" | ")) == [
    "4 | Pipit | Block A, row 1, plot 1 | Stake 1 of 6 · Top Garden",
    "2 | Wren | Block A, row 1, plot 2 | Stake 2 of 6 · Top Garden",
    "1 | Cascade | Block A, row 1, plot 3 | Stake 3 of 6 · Top Garden",
    "1 | Cascade | Block B, row 2, plot 3 | Stake 4 of 6 · Top Garden",
    "3 | Teal | Block B, row 2, plot 2 | Stake 5 of 6 · Top Garden",
    "5 | Heron | Block B, row 2, plot 1 | Stake 6 of 6 · Top Garden",
  ]
}
