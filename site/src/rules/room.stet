// The plots that a fresh layout may use, and the plants that get them.
import random { Rng }
import ./fairness { is_mixed }
import ./field { Field, keeps_established, keeps_ground }
import ./placing { Spare, spare_plants }
import ./plot { Block, Entry, Ground, Plot, max_blocks }
import ./trial { Trial }

// Both lists are of plots that are in blocks, and have no plant that stays.
pub data Room {
  open: List<Int>,
  // A plant in one of these would mix its block.
  passed_over: List<Int>,
}

// `bare` has only the plants that stay, as `cleared` leaves it.
pub fn Room.new(bare: Field) -> Room {
  claim every at in result.open { may_use(bare, at) }
  claim every at in 0..bare.plots.size { result.open.has(at) == may_use(bare, at) }

  uses_wet = List.filled_by(max_blocks, block => uses_ground(bare, block, :wet))
  uses_dry = List.filled_by(max_blocks, block => uses_ground(bare, block, :dry))
  var room = Room { open: [], passed_over: [] }
  for at, plot in bare.plots {
    block = plot.block else continue
    if plot.is_planted() { continue }
    is_used = if plot.ground == :wet { uses_wet[block] } else { uses_dry[block] }
    if is_used { room.open.push(at) } else { room.passed_over.push(at) }
  }

  room
}

pub spec fn may_use(bare: Field, at: Int) -> Bool {
  bare.plots.get(at) is some(plot)
    and plot.plant is none
    and plot.block is some(block)
    and uses_ground(bare, block, plot.ground)
}

// A standard that's left on the other ground closes its block, since a plant here would mix it.
fn uses_ground(bare: Field, block: Block, ground: Ground) -> Bool {
  other = if ground == :wet { Ground.dry } else { Ground.wet }
  is_usual_ground(bare, block, ground)
    and (is_planted_on(bare, block, ground) or not is_planted_on(bare, block, other))
}

// Only established plants have a say in this.
fn is_usual_ground(field: Field, block: Block, ground: Ground) -> Bool {
  if is_established_on(field, block, :wet) or is_established_on(field, block, :dry) {
    return is_established_on(field, block, ground)
  }

  wet = field.plots.count(plot => plot.block == block and plot.ground == :wet)
  dry = field.plots.count(plot => plot.block == block and plot.ground == :dry)
  ground == if wet > dry { :wet } else { :dry }
}

pub fn is_established_on(field: Field, block: Block, ground: Ground) -> Bool {
  field.plots.any(plot => plot.block == block and plot.ground == ground and plot.is_established())
}

pub fn is_planted_on(field: Field, block: Block, ground: Ground) -> Bool {
  field.plots.any(plot => plot.block == block and plot.ground == ground and plot.is_planted())
}

pub proof fn room_mixes_no_block(field: Field, after: Field, block: Block) {
  require keeps_ground(field, after)
  require every at, plot in field.plots {
    after.plots[at].plant is none or plot.is_planted() or may_use(field, at)
  }

  claim if is_mixed(after, block) {
    is_planted_on(field, block, :wet) and is_planted_on(field, block, :dry)
  }
}

pub spec fn established_count(field: Field, entry: Entry) -> Int {
  field.plots.count(plot => plot.is_established() and plot.entry() == entry)
}

pub spec fn has_standard(trial: Trial, plot: Plot) -> Bool {
  any variety in trial.varieties { variety.is_standard and plot.entry() == variety.entry }
}

// How many plants stay only if standards are left in place.
pub fn movable_standards(trial: Trial) -> Int {
  claim result
    == trial.field.plots.count(plot => has_standard(trial, plot) and not plot.is_established())

  standards = trial.standards()
  trial.field.plots.count(plot => {
    plot.plant is some(plant) and standards.has(plant.entry) and not plant.is_established
  })
}

// The trial with only the plants that stay on the map.
pub fn cleared(trial: Trial, leaves_standards: Bool = false) -> Trial {
  claim result.varieties == trial.varieties and keeps_ground(trial.field, result.field)
  claim every at, plot in trial.field.plots {
    stays = plot.is_established() or (leaves_standards and has_standard(trial, plot))
    result.field.plots[at].plant == if stays { plot.plant } else { none }
  }

  claim every entry: Entry {
    result.field.plot_count(entry)
      == if leaves_standards and trial.standards().has(entry) {
        trial.field.plot_count(entry)
      } else {
        established_count(trial.field, entry)
      }
  }

  left: List<Entry> = if leaves_standards { trial.standards() } else { [] }
  plots = trial.field.plots.map(plot => {
    if plot.entry() is some(entry) and left.has(entry) {
      plot
    } else {
      plot.painted(:variety(none))
    }
  })

  Trial { ..trial, field: Field { ..trial.field, plots } }
}

// Picks as many of the spare plants as there are plots for.
pub fn ration(trial: Trial, plots: Size, edit rng: Rng) -> List<Entry> {
  claim every variety in trial.varieties {
    result.count(entry => entry == variety.entry)
      <= max(0, variety.plants - trial.field.plot_count(variety.entry))
  }

  blocks = Set.of(trial.field.plots.filter_map(plot => plot.block)).size
  standards = Set.of(trial.standards())
  var spares = spare_plants(trial)
  rng.shuffle(edit spares)
  spares.sort_by(it => (Int(stage_of(it, standards.has(it.entry), blocks)), it.nth))
  spares.first_items(plots).map(spare => spare.entry)
}

// If room runs out, plots are given out in this order.
type Stage = first_plot | standard | anyone

fn stage_of(spare: Spare, is_standard: Bool, blocks: Int) -> Stage {
  if spare.nth == 0 { return :first_plot }
  if is_standard and spare.nth < blocks { :standard } else { :anyone }
}

// Why a trial can't be laid out afresh.
pub type Obstacle =
  | no_blocks
  | nothing_to_place
  | no_room
  | mixed_by_standards(Block)
  | overplanted_standard(Entry)

pub fn obstacle_to(trial: Trial, leaves_standards: Bool = false) -> Obstacle? {
  claim if result is none {
    may_stay(trial, cleared(trial, leaves_standards: leaves_standards).field)
  }

  if trial.field.plots.all(plot => plot.block is none) { return :no_blocks }
  field = cleared(trial, leaves_standards: leaves_standards).field
  if trial.varieties.all(it => field.plot_count(it.entry) >= it.plants) { return :nothing_to_place }
  if Room(field).open.is_empty() { return :no_room }
  if leaves_standards { rule_broken_by_standards(trial, field) } else { none }
}

// Of the plants in `bare`, only established ones mix a block, or outnumber their variety's plants.
spec fn may_stay(trial: Trial, bare: Field) -> Bool {
  (every block: Block {
    if is_planted_on(bare, block, :wet) and is_planted_on(bare, block, :dry) {
      is_established_on(trial.field, block, :wet) and is_established_on(trial.field, block, :dry)
    }
  })
    and every variety in trial.varieties {
      bare.plot_count(variety.entry)
        <= max(variety.plants, established_count(trial.field, variety.entry))
    }
}

// A standard that's left in place can't be moved to keep these rules, so then there's no layout.
fn rule_broken_by_standards(trial: Trial, bare: Field) -> Obstacle? {
  claim if result is none { may_stay(trial, bare) }

  for block in 0..max_blocks {
    is_left_mixed = is_planted_on(bare, block, :wet) and is_planted_on(bare, block, :dry)
    may_be_mixed =
      is_established_on(trial.field, block, :wet) and is_established_on(trial.field, block, :dry)
    if is_left_mixed and not may_be_mixed { return :mixed_by_standards(block) }
  }

  rooted = cleared(trial).field
  for it in trial.varieties {
    if bare.plot_count(it.entry) > max(it.plants, rooted.plot_count(it.entry)) {
      return :overplanted_standard(it.entry)
    }
  }

  none
}
