// The plots that a fresh layout may use, and the plants that get them.
import random { Rng }
import ./fairness { is_mixed }
import ./field { Field, keeps_established, keeps_ground }
import ./placing { Spare, spare_plants }
import ./plot { Block, Entry, Ground, Plot, max_blocks }
import ./trial { Trial }

// Both lists are of plots that are in blocks, and have no established plant.
pub data Room {
  open: List<Int>,
  // A plant in one of these would mix its block.
  passed_over: List<Int>,
}

pub fn Room.new(field: Field) -> Room {
  claim every at in result.open { may_use(field, at) }
  claim every at in 0..field.plots.size { result.open.has(at) == may_use(field, at) }

  uses_wet = List.filled_by(max_blocks, block => uses_ground(field, block, :wet))
  uses_dry = List.filled_by(max_blocks, block => uses_ground(field, block, :dry))
  var room = Room { open: [], passed_over: [] }
  for at, plot in field.plots {
    block = plot.block else continue
    if plot.is_established() { continue }
    is_used = if plot.ground == :wet { uses_wet[block] } else { uses_dry[block] }
    if is_used { room.open.push(at) } else { room.passed_over.push(at) }
  }

  room
}

pub spec fn may_use(field: Field, at: Int) -> Bool {
  field.plots.get(at) is some(plot)
    and not plot.is_established()
    and plot.block is some(block)
    and uses_ground(field, block, plot.ground)
}

fn uses_ground(field: Field, block: Block, ground: Ground) -> Bool {
  if is_established_on(field, block, :wet) or is_established_on(field, block, :dry) {
    return is_established_on(field, block, ground)
  }

  wet = field.plots.count(plot => plot.block == block and plot.ground == :wet)
  dry = field.plots.count(plot => plot.block == block and plot.ground == :dry)
  ground == if wet > dry { :wet } else { :dry }
}

pub fn is_established_on(field: Field, block: Block, ground: Ground) -> Bool {
  field.plots.any(plot => plot.block == block and plot.ground == ground and plot.is_established())
}

pub proof fn room_mixes_no_block(field: Field, after: Field, block: Block) {
  require keeps_ground(field, after)
  require every at, plot in field.plots {
    after.plots[at].plant is none or plot.is_established() or may_use(field, at)
  }

  claim if is_mixed(after, block) {
    is_established_on(field, block, :wet) and is_established_on(field, block, :dry)
  }
}

pub spec fn established_count(field: Field, entry: Entry) -> Int {
  field.plots.count(plot => plot.is_established() and plot.entry() == entry)
}

// The trial with only its established plants on the map.
pub fn cleared(trial: Trial) -> Trial {
  claim result.varieties == trial.varieties and keeps_ground(trial.field, result.field)
  claim every at, plot in trial.field.plots {
    result.field.plots[at].plant == if plot.is_established() { plot.plant } else { none }
  }

  claim every entry: Entry {
    result.field.plot_count(entry) == established_count(trial.field, entry)
  }

  plots = trial.field.plots.map(plot => plot.painted(:variety(none)))
  Trial { ..trial, field: Field { ..trial.field, plots } }
}

// Picks as many of the spare plants as there are plots for.
pub fn ration(trial: Trial, plots: Size, edit rng: Rng) -> List<Entry> {
  claim every variety in trial.varieties {
    result.count(entry => entry == variety.entry)
      <= max(0, variety.plants - trial.field.plot_count(variety.entry))
  }

  blocks = Set.of(trial.field.plots.filter_map(plot => plot.block)).size
  standards = Set.of(trial.standards())
  var spares = spare_plants(trial)
  rng.shuffle(edit spares)
  spares.sort_by(it => (Int(stage_of(it, standards.has(it.entry), blocks)), it.nth))
  spares.first_items(plots).map(spare => spare.entry)
}

// If room runs out, plots are given out in this order.
type Stage = first_plot | standard | anyone

fn stage_of(spare: Spare, is_standard: Bool, blocks: Int) -> Stage {
  if spare.nth == 0 { return :first_plot }
  if is_standard and spare.nth < blocks { :standard } else { :anyone }
}

// Why a trial can't be laid out afresh.
pub type Obstacle = no_blocks | nothing_to_place | no_room

pub fn obstacle_to(trial: Trial) -> Obstacle? {
  if trial.field.plots.all(plot => plot.block is none) { return :no_blocks }
  field = cleared(trial).field
  if trial.varieties.all(it => field.plot_count(it.entry) >= it.plants) { return :nothing_to_place }
  if Room(field).open.is_empty() { :no_room } else { none }
}
