import ./field { Side }
import ./sketch { sketch }

fn walked(lines: [Str], walk: Walk) -> List<Int> {
  labels_for(sketch(lines), walk).map(label => Int(label.plant.entry))
}

test "the walk snakes from whichever corner it starts at" {
  lines = ["1 2 3", "4 5 6"]
  expect walked(lines, Walk {}) == [1, 2, 3, 6, 5, 4]
  expect walked(lines, Walk { start: :top_right }) == [3, 2, 1, 4, 5, 6]
  expect walked(lines, Walk { start: :bottom_left }) == [4, 5, 6, 3, 2, 1]
  expect walked(lines, Walk { lanes: :columns }) == [1, 4, 5, 2, 3, 6]
  expect walked(lines, Walk { start: :bottom_right, lanes: :columns }) == [6, 3, 2, 5, 4, 1]
}

test "empty plots are passed by, and an empty row isn't walked" {
  expect walked(["1 # 2!", "A . #", "3 ~4 ."], Walk {}) == [1, 2, 4, 3]
  expect walked([". #"], Walk {}).is_empty()
}

test "in a full field, each stake is one step from the last" (
  rows: Side,
  columns: Side,
  walk: Walk,
) {
  var field = Field(rows, columns)
  for at in 0..field.plots.size { field.paint(at, :variety(1)) }
  labels = labels_for(field, walk)
  for i in 1..labels.size { expect field.neighbors(labels[i - 1].at).has(labels[i].at) }
}
