// Why a trial can't be laid out afresh.
import ./clearing { cleared, established_count }
import ./field { Field }
import ./plot { Block, Entry, max_blocks }
import ./room { Room, is_established_on, is_planted_on }
import ./trial { Trial }

pub type Obstacle =
  | no_blocks
  | nothing_to_place
  | no_room
  | mixed_by_standards(Block)
  | overplanted_standard(Entry)

pub fn obstacle_to(trial: Trial, leaves_standards: Bool = false) -> Obstacle? {
  claim if result is none {
    may_stay(trial, cleared(trial, leaves_standards: leaves_standards).field)
  }

  if trial.field.plots.all(plot => plot.block is none) { return :no_blocks }
  field = cleared(trial, leaves_standards: leaves_standards).field
  if trial.varieties.all(it => field.plot_count(it.entry) >= it.plants) { return :nothing_to_place }
  if Room(field).open.is_empty() { return :no_room }
  if leaves_standards { rule_broken_by_standards(trial, field) } else { none }
}

// Of the plants in `bare`, only established ones mix a block, or outnumber their variety's plants.
spec fn may_stay(trial: Trial, bare: Field) -> Bool {
  (every block: Block {
    if is_planted_on(bare, block, :wet) and is_planted_on(bare, block, :dry) {
      is_established_on(trial.field, block, :wet) and is_established_on(trial.field, block, :dry)
    }
  })
    and every variety in trial.varieties {
      bare.plot_count(variety.entry)
        <= max(variety.plants, established_count(trial.field, variety.entry))
    }
}

// A standard that's left in place can't be moved to keep these rules, so then there's no layout.
fn rule_broken_by_standards(trial: Trial, bare: Field) -> Obstacle? {
  claim if result is none { may_stay(trial, bare) }

  for block in 0..max_blocks {
    is_left_mixed = is_planted_on(bare, block, :wet) and is_planted_on(bare, block, :dry)
    may_be_mixed =
      is_established_on(trial.field, block, :wet) and is_established_on(trial.field, block, :dry)
    if is_left_mixed and not may_be_mixed { return :mixed_by_standards(block) }
  }

  rooted = cleared(trial).field
  for it in trial.varieties {
    if bare.plot_count(it.entry) > max(it.plants, rooted.plot_count(it.entry)) {
      return :overplanted_standard(it.entry)
    }
  }

  none
}
