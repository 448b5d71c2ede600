// Stake labels, in the order that someone walks the field: up one lane and back down the next.
import json { Json }
import ./field { Field }
import ./plot { Block, Plant }

pub table Corner | label: Str     | is_bottom: Bool | is_right: Bool {
  top_left       | "Top left"     | false           | false
  top_right      | "Top right"    | false           | true
  bottom_left    | "Bottom left"  | true            | false
  bottom_right   | "Bottom right" | true            | true
}

pub table Lanes | label: Str {
  rows          | "Along the rows"
  columns       | "Across the rows"
}

pub data Walk { start: Corner = :top_left, lanes: Lanes = :rows }

pub Walk is Json

pub data Label { key at: Int, plant: Plant, block: Block? }

pub fn labels_for(field: Field, walk: Walk) -> List<Label> {
  // Each planted plot gets exactly one label, and no other plot gets any.
  claim every at, plot in field.plots {
    result.count(label => label.at == at) == if plot.plant is none { 0 } else { 1 }
  }

  // No stake names the wrong plant or block.
  claim every label in result {
    field.plots.get(label.at) is some(plot)
      and plot.plant == label.plant
      and plot.block == label.block
  }

  var labels = List<Label>()
  for at, plot in field.plots {
    invariant every i, other in field.plots {
      labels.count(label => label.at == i) == if i >= at or other.plant is none { 0 } else { 1 }
    }

    if plot.plant is some(plant) { labels.push(Label { at, plant, block: plot.block }) }
  }

  lanes = Set.of(labels.map(label => walk.spot(field, label.at).lane))
  labels.sort_by(label => walk.spot(field, label.at).turn(lanes))
  labels
}

// A plot's lane, and how far along that it is. Both are counted from the starting corner.
data Spot { lane: Int, along: Int }

fn Walk.spot(self, field: Field, at: Int) -> Spot {
  (row, column) = (field.row_of(at), field.column_of(at))
  down = if @start.is_bottom { field.rows - 1 - row } else { row }
  across = if @start.is_right { field.columns - 1 - column } else { column }
  match @lanes {
    :rows => Spot { lane: down, along: across }
    :columns => Spot { lane: across, along: down }
  }
}

// A key that sorts spots into walking order. A lane with no plants isn't walked, so it doesn't turn
// the walker round.
fn Spot.turn(self, planted_lanes: Set<Int>) -> (Int, Int) {
  is_way_back = planted_lanes.count(lane => lane < @lane) % 2 == 1
  (@lane, if is_way_back { -@along } else { @along })
}
