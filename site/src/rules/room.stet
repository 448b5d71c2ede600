// The plots that a fresh layout may use.
import ./fairness { is_mixed }
import ./field { Field, keeps_ground }
import ./plot { Block, Ground, max_blocks }

// Both lists are of plots that are in blocks, and have no plant that stays.
pub data Room {
  open: List<Int>,
  // A plant in one of these would mix its block.
  passed_over: List<Int>,
}

// `kept` is the field of a cleared trial, so it has only the plants that stay.
pub fn Room.new(kept: Field) -> Room {
  claim every at in result.open { may_use(kept, at) }
  claim every at in 0..kept.plots.size { result.open.has(at) == may_use(kept, at) }

  uses_wet = List.filled_by(max_blocks, block => uses_ground(kept, block, :wet))
  uses_dry = List.filled_by(max_blocks, block => uses_ground(kept, block, :dry))
  var room = Room { open: [], passed_over: [] }
  for at, plot in kept.plots {
    block = plot.block else continue
    if plot.is_planted() { continue }
    is_used = if plot.ground == :wet { uses_wet[block] } else { uses_dry[block] }
    if is_used { room.open.push(at) } else { room.passed_over.push(at) }
  }

  room
}

pub spec fn may_use(kept: Field, at: Int) -> Bool {
  kept.plots.get(at) is some(plot)
    and plot.plant is none
    and plot.block is some(block)
    and uses_ground(kept, block, plot.ground)
}

// A standard that's left on the other ground closes its block, since a plant here would mix it.
fn uses_ground(kept: Field, block: Block, ground: Ground) -> Bool {
  other = if ground == :wet { Ground.dry } else { Ground.wet }
  is_usual_ground(kept, block, ground)
    and (is_planted_on(kept, block, ground) or not is_planted_on(kept, block, other))
}

// Only established plants have a say in this.
fn is_usual_ground(field: Field, block: Block, ground: Ground) -> Bool {
  if is_established_on(field, block, :wet) or is_established_on(field, block, :dry) {
    return is_established_on(field, block, ground)
  }

  wet = field.plots.count(plot => plot.block == block and plot.ground == :wet)
  dry = field.plots.count(plot => plot.block == block and plot.ground == :dry)
  ground == if wet > dry { :wet } else { :dry }
}

pub fn is_established_on(field: Field, block: Block, ground: Ground) -> Bool {
  field.plots.any(plot => plot.block == block and plot.ground == ground and plot.is_established())
}

pub fn is_planted_on(field: Field, block: Block, ground: Ground) -> Bool {
  field.plots.any(plot => plot.block == block and plot.ground == ground and plot.is_planted())
}

pub proof fn room_mixes_no_block(field: Field, after: Field, block: Block) {
  require keeps_ground(field, after)
  require every at, plot in field.plots {
    after.plots[at].plant is none or plot.is_planted() or may_use(field, at)
  }

  claim if is_mixed(after, block) {
    is_planted_on(field, block, :wet) and is_planted_on(field, block, :dry)
  }
}
