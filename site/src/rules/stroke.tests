fn covered(brush: Brush, path: [(Int, Int)]) -> List<Int> {
  var stroke = Stroke(brush, Cell { row: path[0].0, column: path[0].1 }, whole_map)
  for (row, column) in path { stroke.extend(Cell { row, column }, whole_map) }
  stroke.plots_in(Field(3, 4))
}

test "a quick drag leaves no gaps" {
  expect covered(:ground(:wet), [(0, 0), (0, 3), (2, 1)]) == [0, 1, 2, 3, 6, 9]
}

test "a drag that goes round the outside paints nothing on the way" {
  expect covered(:ground(:wet), [(0, 0), (-1, 0), (-1, 4), (2, 4), (2, 3)]) == [0, 11]
}

test "a block is the rectangle from where the drag began to where it ended" {
  expect covered(:block(0), [(2, 2), (0, 0), (1, 9)]) == [6, 7, 10, 11]
}

fn rows_in_sight(first: Int, last: Int) -> Sight {
  Sight {
    shown: Area { first: Cell { row: first, column: 0 }, last: Cell { row: last, column: 0 } },
  }
}

test "a stroke keeps what it painted before a scroll, but doesn't go back to what's now hidden" {
  brush = each(Brush.ground(:wet), :block(0))
  var stroke = Stroke(brush, Cell { row: 3, column: 0 }, rows_in_sight(0, 3))
  stroke.extend(Cell { row: 2, column: 0 }, rows_in_sight(0, 3))
  stroke.extend(Cell { row: 5, column: 0 }, rows_in_sight(3, 6))
  stroke.extend(Cell { row: 0, column: 0 }, rows_in_sight(3, 6))
  expect stroke.plots_in(Field(9, 1)) == if brush is :block(_) { [3] } else { [2, 3, 4, 5] }
}
