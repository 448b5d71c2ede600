// Where things go on the map, in the units of its drawing.
import ../rules/field { Field, max_side }
import ../rules/stroke { Cell }

pub const plot_size = 40

// The grass round the field, which has the numbers of its rows and plots.
pub const margin = 26

pub data Point { x: Int, y: Int }

pub fn map_width(field: Field) -> Int { field.columns * plot_size + 2 * margin }

pub fn map_height(field: Field) -> Int { field.rows * plot_size + 2 * margin }

// The middle of a row or a column.
pub fn middle_of(line: Int) -> Int { margin + line * plot_size + plot_size / 2 }

pub fn center(field: Field, at: Int) -> Point {
  Point { x: middle_of(field.column_of(at)), y: middle_of(field.row_of(at)) }
}

// A stake stands in the corner of its plot, clear of the plant.
pub fn stake_point(field: Field, at: Int) -> Point {
  middle = center(field, at)
  Point { x: middle.x + 15, y: middle.y + 15 }
}

// The cell under the pointer, given how far across and down the map that is, from 0 to 1.
pub fn cell_at(field: Field, across: F64, down: F64) -> Cell {
  Cell {
    row: line_at(down * F64(map_height(field))),
    column: line_at(across * F64(map_width(field))),
  }
}

fn line_at(position: F64) -> Int {
  ((position - F64(margin)) / F64(plot_size)).floor().to_int_clamped(-max_side, 2 * max_side)
}

// A path that covers these plots.
pub fn patches(field: Field, plots: [Int]) -> Text {
  half = plot_size / 2
  var path = ""
  for at in plots {
    Point { x, y } = center(field, at)
    path.add("M{x - half} {y - half}h{plot_size}v{plot_size}h-{plot_size}z")
  }

  path
}

// A path along each side of these plots that doesn't have another of them beyond it.
pub fn outline(field: Field, plots: [Int]) -> Text {
  inside = Set.of(plots)
  half = plot_size / 2
  var path = ""
  for at in plots {
    Point { x, y } = center(field, at)
    for (down, across) in [(-1, 0), (1, 0), (0, -1), (0, 1)] {
      beyond = field.index_of(field.row_of(at) + down, field.column_of(at) + across)
      if beyond is some(other) and inside.has(other) { continue }
      if across == 0 {
        path.add("M{x - half} {y + down * half}h{plot_size}")
      } else {
        path.add("M{x + across * half} {y - half}v{plot_size}")
      }
    }
  }

  path
}

const ring_radius = 18

pub fn ring(middle: Point) -> Text {
  half_turn = "a{ring_radius} {ring_radius} 0 0 0"
  "M{middle.x - ring_radius} {middle.y}{half_turn} {2 * ring_radius} 0{half_turn} {-2 * ring_radius} 0"
}

// A gentle curve from the ring round one point to the ring round another.
pub fn bow(from: Point, to: Point) -> Text {
  bend = 0.3
  (across, down) = (F64(to.x - from.x), F64(to.y - from.y))
  heading = down.atan2(across)
  start = from.toward(heading - bend, F64(ring_radius))
  control = from.toward(heading - bend, across.hypot(down) / 2.0 / bend.cos())
  end = to.toward(heading + bend, -F64(ring_radius))
  "M{start}Q{control} {end}"
}

fn Point.toward(self, heading: F64, distance: F64) -> Text {
  (x, y) = (F64(@x) + distance * heading.cos(), F64(@y) + distance * heading.sin())
  "{x.to_fixed(1)} {y.to_fixed(1)}"
}

// Steps of the golden angle keep numbers that are close together far apart in color.
pub fn hue_of(number: Int) -> Int { (number * 1375 / 10 + 330) % 360 }
