// The field is a grid of plots. A plot is known by its index, counted row by row from the top left.
import json { Json }
import ./plot { Brush, Entry, Plot }

pub const max_side = 30

pub type Side = Int where 1 <= it <= max_side, "Enter a number from 1 to 30."

pub data Field { rows: Side, columns: Side, plots: List<Plot> } where plots.size == rows * columns

pub Field is Json

pub fn Field.new(rows: Side, columns: Side) -> Field {
  Field { rows, columns, plots: List.filled(rows * columns, Plot {}) }
}

pub fn Field.row_of(self, at: Int) -> Int { at / @columns }

pub fn Field.column_of(self, at: Int) -> Int { at % @columns }

// It's none outside the grid.
pub fn Field.index_of(self, row: Int, column: Int) -> Int? {
  if 0 <= row < @rows and 0 <= column < @columns { row * @columns + column } else { none }
}

// How many steps it is from one plot to another, along the rows and across them.
pub fn Field.distance(self, from: Int, to: Int) -> Int {
  (@row_of(from) - @row_of(to)).abs() + (@column_of(from) - @column_of(to)).abs()
}

// Where a plot is, in the words that the map, the swaps and the labels all use.
pub fn Field.address(self, at: Int) -> Text {
  claim result == "row {at / @columns + 1}, plot {at % @columns + 1}"

  "row {@row_of(at) + 1}, plot {@column_of(at) + 1}"
}

pub fn Field.plot_count(self, entry: Entry) -> Int { @plots.count(plot => plot.entry() == entry) }

pub fn Field.indexes_where(self, is_wanted: fn(Plot) -> Bool) -> List<Int> {
  var found = List<Int>()
  for at, plot in @plots {
    if is_wanted(plot) { found.push(at) }
  }

  found
}

// Two plots share a side if they're one step apart, along a row or across the rows.
pub spec fn Field.touches(self, a: Int, b: Int) -> Bool {
  opaque
  (down, across) = (b / @columns - a / @columns, b % @columns - a % @columns)
  (down == 0 and (across == 1 or across == -1)) or (across == 0 and (down == 1 or down == -1))
}

spec fn Field.is_open_at(self, row: Int, column: Int) -> Bool {
  plot = @plot_at(row, column) else return true
  plot.ground == :unusable
}

// One of the plot's four sides is on the outside, or on unusable ground.
pub spec fn Field.has_open_side(self, at: Int) -> Bool {
  opaque
  (row, column) = (at / @columns, at % @columns)
  @is_open_at(row - 1, column)
    or @is_open_at(row + 1, column)
    or @is_open_at(row, column - 1)
    or @is_open_at(row, column + 1)
}

// The usable plots that share a side with this one.
pub fn Field.neighbors(self, at: Int) -> List<Int> {
  require 0 <= at < @plots.size
  claim every other in result { 0 <= other < @plots.size }
  claim every other, plot in @plots {
    result.has(other) == (@touches(at, other) and plot.ground != :unusable)
  }

  claim (result.size < 4) == @has_open_side(at)

  var found = List<Int>()
  for (down, across) in [(-1, 0), (0, -1), (0, 1), (1, 0)] {
    beside = @index_of(@row_of(at) + down, @column_of(at) + across) else continue
    if @plots[beside].ground != :unusable { found.push(beside) }
  }

  found
}

// An edge plot has an open side, so it gets more light and wind than the others do.
pub fn Field.is_edge(self, at: Int) -> Bool {
  require 0 <= at < @plots.size
  claim result == (@plots[at].ground != :unusable and @has_open_side(at))

  @plots[at].ground != :unusable and @neighbors(at).size < 4
}

// Every plant that was established is still in its plot, and still established.
pub spec fn keeps_established(before: Field, after: Field) -> Bool {
  after.columns == before.columns
    and after.plots.size == before.plots.size
    and every at, plot in before.plots {
      if plot.plant is some(plant) and plant.is_established { after.plots[at].plant == plant }
    }
}

pub spec fn keeps_counts(before: Field, after: Field) -> Bool {
  every entry: Entry { after.plot_count(entry) == before.plot_count(entry) }
}

pub spec fn keeps_ground(before: Field, after: Field) -> Bool {
  after.rows == before.rows
    and after.columns == before.columns
    and after.plots.size == before.plots.size
    and every at, plot in before.plots {
      after.plots[at].ground == plot.ground and after.plots[at].block == plot.block
    }
}

pub fn Field.paint(edit self, at: Int, brush: Brush) {
  require 0 <= at < @plots.size
  claim if brush != :established(false) { keeps_established(old self, self) }

  @plots[at] = @plots[at].painted(brush)
}

// Two plots that are to trade plants. One of them may be empty.
pub data Swap { from: Int, to: Int }

pub spec fn Field.can_be_dug(self, at: Int) -> Bool {
  @plots.get(at) is some(plot) and plot.ground != :unusable and plot.plant?.is_established != true
}

pub fn Field.allows(self, swap: Swap) -> Bool {
  // Both plots can be dug, and trading their plants would change something.
  claim result
    == (@can_be_dug(swap.from)
      and @can_be_dug(swap.to)
      and @plots[swap.from].plant != @plots[swap.to].plant)

  from = @plots.get(swap.from) else return false
  to = @plots.get(swap.to) else return false
  from.is_free() and to.is_free() and from.entry() != to.entry()
}

// The field as a spade would leave it, once the two plants have traded places.
pub spec fn Field.traded(self, swap: Swap) -> Field {
  opaque
  if not @allows(swap) { return self }
  (from, to) = (@plots[swap.from], @plots[swap.to])
  plots = @plots
    .with_item_at(swap.from, Plot { ..from, plant: to.plant })
    .with_item_at(swap.to, Plot { ..to, plant: from.plant })
  Field { ..self, plots }
}

// Makes the swap if it's allowed, and otherwise does nothing.
pub fn Field.swap(edit self, swap: Swap) {
  claim self == (old self).traded(swap)
  claim keeps_ground(old self, self)
  claim keeps_counts(old self, self)
  claim keeps_established(old self, self)

  // The two plants do trade places, and nothing else changes.
  spec was = old @plots
  claim if old @allows(swap) {
    @plots[swap.from].plant == was[swap.to].plant and @plots[swap.to].plant == was[swap.from].plant
  }

  claim every at, plot in @plots {
    plot.ground == was[at].ground and plot.block == was[at].block
  }

  claim every at, plot in @plots { at == swap.from or at == swap.to or plot == was[at] }

  if not @allows(swap) { return }
  (from, to) = (@plots[swap.from], @plots[swap.to])
  @plots[swap.from] = Plot { ..from, plant: to.plant }
  @plots[swap.to] = Plot { ..to, plant: from.plant }
}

// It's none outside the grid.
pub spec fn Field.plot_at(self, row: Int, column: Int) -> Plot? {
  if 0 <= row < @rows and 0 <= column < @columns {
    @plots.get(row * @columns + column)
  } else {
    none
  }
}

// Adds or cuts off plots at the right and the bottom. It's none if that would cut off an
// established plant.
pub fn Field.resized(self, rows: Side, columns: Side) -> Field? {
  // Every established plant stays in its row and plot.
  claim if result is some(after) {
    every at, plot in @plots {
      if plot.plant is some(plant) and plant.is_established {
        after.plot_at(at / @columns, at % @columns) == plot
      }
    }
  }

  // So does all else that still fits, and the new plots are bare.
  claim if result is some(after) {
    after.rows == rows and after.columns == columns and every at, plot in after.plots {
      plot == (@plot_at(at / columns, at % columns) else Plot {})
    }
  }

  // It's refused for no other reason.
  claim if result is none {
    any at, plot in @plots {
      plot.is_established() and (at / @columns >= rows or at % @columns >= columns)
    }
  }

  var resized = Field(rows, columns)
  for at, plot in @plots {
    invariant every i, kept in resized.plots {
      source = i / columns * @columns + i % columns
      kept == if i % columns < @columns and source < at { @plots[source] } else { Plot {} }
    }

    match resized.index_of(@row_of(at), @column_of(at)) {
      some(index) => resized.plots[index] = plot
      none => if plot.is_established() { return none }
    }
  }

  resized
}
