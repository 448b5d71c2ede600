// Why a trial can't be laid out afresh.
import ./clearing { Clearing, Staying, established_count }
import ./field { Field }
import ./plot { Block, Entry, max_blocks }
import ./room { Room, is_established_on, is_planted_on }
import ./trial { Trial }

// If there are several, the first of these is given.
pub type Obstacle =
  | no_blocks
  | nothing_to_place(Staying)
  | no_room(Staying)
  | mixed_by_standards(Block)
  | overplanted_standard(Entry)

pub fn obstacle_to(clearing: Clearing) -> Obstacle? {
  claim if result is none { may_stay(clearing.trial, clearing.cleared.field) }

  Clearing { trial, staying, cleared } = clearing
  if trial.field.plots.all(plot => plot.block is none) { return :no_blocks }
  if trial.varieties.all(it => cleared.field.plot_count(it.entry) >= it.plants) {
    return :nothing_to_place(staying)
  }

  if Room(cleared.field).open.is_empty() { return :no_room(staying) }
  if staying == :established { none } else { rule_broken_by_standards(trial, cleared.field) }
}

// Of the plants in `kept`, only established ones mix a block, or outnumber their variety's plants.
spec fn may_stay(trial: Trial, kept: Field) -> Bool {
  (every block: Block {
    if is_planted_on(kept, block, :wet) and is_planted_on(kept, block, :dry) {
      is_established_on(trial.field, block, :wet) and is_established_on(trial.field, block, :dry)
    }
  })
    and every variety in trial.varieties {
      kept.plot_count(variety.entry)
        <= max(variety.plants, established_count(trial.field, variety.entry))
    }
}

// A standard that's left in place can't be moved to keep these rules, so then there's no layout.
fn rule_broken_by_standards(trial: Trial, kept: Field) -> Obstacle? {
  claim if result is none { may_stay(trial, kept) }

  for block in 0..max_blocks {
    is_left_mixed = is_planted_on(kept, block, :wet) and is_planted_on(kept, block, :dry)
    may_be_mixed =
      is_established_on(trial.field, block, :wet) and is_established_on(trial.field, block, :dry)
    if is_left_mixed and not may_be_mixed { return :mixed_by_standards(block) }
  }

  for it in trial.varieties {
    established =
      trial.field.plots.count(plot => plot.is_established() and plot.entry() == it.entry)
    if kept.plot_count(it.entry) > max(it.plants, established) {
      return :overplanted_standard(it.entry)
    }
  }

  none
}
