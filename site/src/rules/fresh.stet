// Lays the whole trial out afresh, round its established plants, and its standards if she likes.
import random { Rng }
import ./arranging { arrange, rank }
import ./clearing { Clearing, established_count, has_standard }
import ./dealing { adds, are_empty, changes_only, deal, marks_none }
import ./fairness { is_mixed }
import ./field { Field, keeps_counts, keeps_established, keeps_ground }
import ./obstacles { obstacle_to }
import ./plot { Block, Entry }
import ./rationing { ration }
import ./room { Room, is_established_on, is_planted_on, may_use }
import ./scoring { Score }
import ./survey { Survey }
import ./swaps { after_swaps, plan_swaps }
import ./trial { Trial }

pub const max_draw = 999999

pub type Draw = Int where 1 <= it <= max_draw, "Enter a whole number from 1 to 999999."

// A search can get stuck, so a smaller field gets as many fresh starts as would cover this many
// plots, up to a limit.
const plots_to_search = 900
const most_starts = 8

pub fn lay_out(clearing: Clearing, draw: Draw) -> Field {
  require obstacle_to(clearing) is none
  spec trial = clearing.trial
  spec leaves_standards = clearing.staying == :established_and_standards
  claim keeps_ground(trial.field, result) and keeps_established(trial.field, result)

  // It places no plant that she doesn't have.
  claim every variety in trial.varieties {
    result.plot_count(variety.entry)
      <= max(variety.plants, established_count(trial.field, variety.entry))
  }

  // It mixes no block that established plants haven't mixed.
  claim every block: Block {
    if is_mixed(result, block) {
      is_established_on(trial.field, block, :wet) and is_established_on(trial.field, block, :dry)
    }
  }

  // It plants only in blocks.
  claim every at, plot in trial.field.plots {
    stays = plot.is_established() or (leaves_standards and has_standard(trial, plot))
    stays or plot.block is not none or result.plots[at].plant is none
  }

  // If she asks, it leaves each plant of a standard just as it is.
  claim every at, plot in trial.field.plots {
    if leaves_standards and has_standard(trial, plot) { result.plots[at] == plot }
  }

  // It marks no plant as established.
  claim marks_none(trial.field, result)

  field = fill(clearing.cleared, draw)

  // Only plants that stay can mix a block, and it's an obstacle unless established ones do.
  spec kept = clearing.cleared.field
  prove every block: Block {
    if is_mixed(field, block) {
      is_planted_on(kept, block, :wet) and is_planted_on(kept, block, :dry)
    }
  } by {
    room.room_mixes_no_block(kept, field, block)
  }

  field
}

// This sees only the plants that stay, so it can't matter where the others were.
fn fill(cleared: Trial, draw: Draw) -> Field {
  claim keeps_ground(cleared.field, result) and marks_none(cleared.field, result)
  claim every at, plot in cleared.field.plots {
    may_use(cleared.field, at) or result.plots[at] == plot
  }

  claim every variety in cleared.varieties {
    result.plot_count(variety.entry) <= max(variety.plants, cleared.field.plot_count(variety.entry))
  }

  open = Room(cleared.field).open
  var rng = random.new(draw)
  plants = ration(cleared, open.size, edit rng)

  var best = attempt(cleared, open, plants, edit rng)
  for _ in 1..min(most_starts, plots_to_search / cleared.field.plots.size) {
    invariant adds(cleared.field, best.field, open, plants)

    if best.score == Score {} { break }
    next = attempt(cleared, open, plants, edit rng)
    if rank(next.score, :spread) < rank(best.score, :spread) { best = next }
  }

  finish(Trial { ..cleared, field: best.field }, open)
}

// Random tries may have missed a harmless swap that would help, and a plan misses none.
fn finish(trial: Trial, open: [Int]) -> Field {
  claim changes_only(trial.field, result, open) and keeps_counts(trial.field, result)

  off_limits =
    Set.of(List.filled_by(trial.field.plots.size, at => at).filter(at => not open.has(at)))
  after_swaps(trial.field, plan_swaps(trial, off_limits: off_limits).map(step => step.swap))
}

data Attempt { field: Field, score: Score }

fn attempt(cleared: Trial, open: [Int], plants: [Entry], edit rng: Rng) -> Attempt {
  proved require are_empty(cleared.field, open)
  claim adds(cleared.field, result.field, open, plants)

  var shuffled: List<Int> = open
  rng.shuffle(edit shuffled)

  // The standards get the first pick of the blocks.
  standards = cleared.standards()
  field = deal(cleared.field, shuffled, plants.sorted_by(entry => not standards.has(entry)))
  found = arrange(Survey(Trial { ..cleared, field }), open, edit rng)
  Attempt { field: after_swaps(field, found.swaps), score: found.score }
}
