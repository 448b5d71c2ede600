import ./plot { block_name }
import ./sketch { sketch }

expect [block_name(0), block_name(25), block_name(26), block_name(51)] == ["A", "Z", "AA", "AZ"]
expect Field(2, 3).address(5) == "row 2, plot 3"

test "a plot is on an edge at the boundary, and beside unusable ground" {
  field = sketch([". . . . .", ". . . . #", ". . . . ."])
  inner = List.filled_by(15, at => at).filter(at => not field.is_edge(at))
  expect inner == [6, 7, 9]
}

test "the end of one row isn't beside the start of the next" {
  expect Field(2, 3).neighbors(2) == [1, 5]
  expect Field(2, 3).neighbors(3) == [0, 4]
}

fn painted_all(brush: Brush) -> Field {
  var field = sketch(["A1! ~A2 . #"])
  for at in 0..4 { field.paint(at, brush) }
  field
}

test "each brush changes only its own part of a plot" {
  expect painted_all(:variety(7)) == sketch(["A1! ~A7 7 #"])
  expect painted_all(:variety(none)) == sketch(["A1! ~A . #"])
  expect painted_all(:block(1)) == sketch(["B1! ~B2 B #"])
  expect painted_all(:block(none)) == sketch(["1! ~2 . #"])
  expect painted_all(:ground(:wet)) == sketch(["~A1! ~A2 ~ ~"])
  expect painted_all(:ground(:dry)) == sketch(["A1! A2 . ."])
  expect painted_all(:established(true)) == sketch(["A1! ~A2! . #"])
  expect painted_all(:established(false)) == sketch(["A1 ~A2 . #"])
}

test "unusable ground clears a plot, unless its plant is established" {
  expect painted_all(:ground(:unusable)) == sketch(["A1! # # #"])
}

test "a swap trades the plants, and leaves the ground and the blocks" {
  var field = sketch(["A1 ~B2 C"])
  field.swap(Swap { from: 0, to: 1 })
  expect field == sketch(["A2 ~B1 C"])
  field.swap(Swap { from: 1, to: 2 })
  expect field == sketch(["A2 ~B C1"])
}

test "a swap with an established plant, unusable ground or no plot does nothing" {
  var field = sketch(["A1 A2! #"])
  field.swap(Swap { from: 0, to: each(-1, 0, 1, 2, 3) })
  expect field == sketch(["A1 A2! #"])
}

test "resizing keeps each plot at its address" {
  field = sketch(["A1! A2 A3", "B4 ~B5 #"])
  expect field.resized(3, 2) == sketch(["A1! A2", "B4 ~B5", ". ."])
  expect field.resized(1, 4) == sketch(["A1! A2 A3 ."])
}

test "resizing never cuts off an established plant" {
  field = sketch(["A1 A2", "A3 A4!"])
  expect field.resized(1, 4) is none
  expect field.resized(4, 1) is none
}
