// One drag of a brush over the field.
import ./field { Field, keeps_established }
import ./plot { Brush }

// A place on the field's grid, or beyond it, since the pointer may stray outside.
pub data Cell { row: Int, column: Int }

pub fn Cell.plot_in(self, field: Field) -> Int? { field.index_of(@row, @column) }

pub type Stroke { pub readonly brush: Brush, start: Cell, end: Cell, trail: Set<Cell> }

pub fn Stroke.new(brush: Brush, start: Cell) -> Stroke {
  Stroke { brush, start, end: start, trail: Set.of([start]) }
}

// A quick drag skips over plots, so this fills in the line from where the stroke last was.
pub fn Stroke.extend(edit self, to: Cell) {
  steps = max((to.row - @end.row).abs(), (to.column - @end.column).abs())
  for step in 1..=steps {
    @trail.add(Cell {
      row: part_way(@end.row, to.row, step, steps),
      column: part_way(@end.column, to.column, step, steps),
    })
  }

  @end = to
}

// It's rounded to the nearest whole number.
fn part_way(from: Int, to: Int, step: Int, steps: Int) -> Int {
  from + (2 * (to - from) * step + steps).floor_div(2 * steps)
}

// A block is dragged out from corner to corner. Every other brush follows the pointer.
pub fn Stroke.plots_in(self, field: Field) -> List<Int> {
  var plots = List<Int>()
  for at in 0..field.plots.size {
    cell = Cell { row: field.row_of(at), column: field.column_of(at) }
    is_covered = if @brush is :block(_) { @encloses(cell) } else { @trail.has(cell) }
    if is_covered { plots.push(at) }
  }

  plots
}

fn Stroke.encloses(self, cell: Cell) -> Bool {
  min(@start.row, @end.row) <= cell.row <= max(@start.row, @end.row)
    and min(@start.column, @end.column) <= cell.column <= max(@start.column, @end.column)
}

pub fn Stroke.painted_on(self, field: Field) -> Field {
  claim if @brush != :established(false) { keeps_established(field, result) }

  var painted = field
  for at in @plots_in(field) { painted.paint(at, @brush) }
  painted
}
