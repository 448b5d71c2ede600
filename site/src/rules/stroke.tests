fn covered(brush: Brush, path: [(Int, Int)]) -> List<Int> {
  var stroke = Stroke(brush, Cell { row: path[0].0, column: path[0].1 })
  for (row, column) in path { stroke.extend(Cell { row, column }) }
  stroke.plots_in(Field(3, 4))
}

test "a quick drag leaves no gaps" {
  expect covered(:ground(:wet), [(0, 0), (0, 3), (2, 1)]) == [0, 1, 2, 3, 6, 9]
}

test "a drag that goes round the outside paints nothing on the way" {
  expect covered(:ground(:wet), [(0, 0), (-1, 0), (-1, 4), (2, 4), (2, 3)]) == [0, 11]
}

test "a block is the rectangle from where the drag began to where it ended" {
  expect covered(:block(0), [(2, 2), (0, 0), (1, 9)]) == [6, 7, 10, 11]
}
