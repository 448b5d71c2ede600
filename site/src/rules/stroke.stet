// One drag of a brush over the field.
import ./field { Field, keeps_established, max_side }
import ./plot { Brush }

// A place on the field's grid, or beyond it, since the pointer may stray outside.
pub data Cell { row: Int, column: Int }

pub fn Cell.plot_in(self, field: Field) -> Int? { field.index_of(@row, @column) }

// A rectangle, from its top left cell to its bottom right one.
pub data Area { first: Cell, last: Cell }

fn Area.has(self, cell: Cell) -> Bool {
  @first.row <= cell.row <= @last.row and @first.column <= cell.column <= @last.column
}

fn Area.nearest(self, cell: Cell) -> Cell {
  Cell {
    row: max(@first.row, min(cell.row, @last.row)),
    column: max(@first.column, min(cell.column, @last.column)),
  }
}

// The cells that can be seen, even partly.
pub data Sight { shown: Area, covered: List<Area> = [] }

// The keys may reach any plot, since the map scrolls to follow them.
pub const whole_map = Sight {
  shown: Area {
    first: Cell { row: 0, column: 0 },
    last: Cell { row: max_side - 1, column: max_side - 1 },
  },
}

fn Sight.has(self, cell: Cell) -> Bool { @shown.has(cell) and not @covered.any(it => it.has(cell)) }

// The map may be scrolled during a drag, so `sights` has each part of it that has been seen.
pub type Stroke {
  pub readonly brush: Brush,
  start: Cell,
  end: Cell,
  trail: Set<Cell>,
  sights: List<Sight>,
}

pub fn Stroke.new(brush: Brush, start: Cell, sight: Sight) -> Stroke {
  Stroke { brush, start, end: start, trail: Set.of([start]), sights: [sight] }
}

// A quick drag skips over plots, so this fills in the line from where the stroke last was.
pub fn Stroke.extend(edit self, to: Cell, sight: Sight) {
  if not @sights.has(sight) { @sights.push(sight) }

  steps = max((to.row - @end.row).abs(), (to.column - @end.column).abs())
  for step in 1..=steps {
    cell = Cell {
      row: part_way(@end.row, to.row, step, steps),
      column: part_way(@end.column, to.column, step, steps),
    }

    if sight.has(cell) { @trail.add(cell) }
  }

  @end = if @brush is :block(_) { sight.shown.nearest(to) } else { to }
}

// It's rounded to the nearest whole number.
fn part_way(from: Int, to: Int, step: Int, steps: Int) -> Int {
  from + (2 * (to - from) * step + steps).floor_div(2 * steps)
}

// A block is dragged out from corner to corner. Every other brush follows the pointer.
pub fn Stroke.plots_in(self, field: Field) -> List<Int> {
  claim every at in result { @has_seen(field, at) }

  var plots = List<Int>()
  for at in 0..field.plots.size {
    cell = Cell { row: field.row_of(at), column: field.column_of(at) }
    is_covered = if @brush is :block(_) { @encloses(cell) } else { @trail.has(cell) }
    if is_covered and @has_seen(field, at) { plots.push(at) }
  }

  plots
}

fn Stroke.has_seen(self, field: Field, at: Int) -> Bool {
  @sights.any(it => it.has(Cell { row: field.row_of(at), column: field.column_of(at) }))
}

fn Stroke.encloses(self, cell: Cell) -> Bool {
  min(@start.row, @end.row) <= cell.row <= max(@start.row, @end.row)
    and min(@start.column, @end.column) <= cell.column <= max(@start.column, @end.column)
}

pub fn Stroke.painted_on(self, field: Field) -> Field {
  claim if @brush != :established(false) { keeps_established(field, result) }
  claim every at, plot in field.plots { @has_seen(field, at) or result.plots[at] == plot }

  var painted = field
  for at in @plots_in(field) { painted.paint(at, @brush) }
  painted
}
