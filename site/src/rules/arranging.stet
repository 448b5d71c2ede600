// Improves a layout by trying swaps at random, and keeping those that leave it no worse. It counts
// its tries and never the time, so that a draw gives the same layout on any device.
import random { Rng }
import ./field { Swap }
import ./scoring { Draft, Score }
import ./survey { Survey }

// The search takes these in turn. While it works on some problems, it values getting nearer to
// mending them above all the later aims.
pub type Aim = standards | other_problems | spread

// Lower is better. The rank for the last aim follows README.md's order exactly.
pub fn rank(score: Score, aim: Aim) -> (Int, Int, Int, Int, Int, Int) {
  Score { unlinked_pairs: unlinked, standards, others, repeats } = score
  match aim {
    :standards => (unlinked, standards.count, standards.depth, others.count, others.depth, repeats)
    :other_problems =>
      (unlinked, standards.count, others.count, others.depth, repeats, standards.depth)
    :spread => (unlinked, standards.count, others.count, repeats, standards.depth, others.depth)
  }
}

// An aim is given up after this many tries in a row, for each open plot, that gain nothing.
const patience_per_plot = 12
const least_patience = 300

pub data Arrangement { swaps: List<Swap>, score: Score }

pub fn arrange(survey: Survey, open: [Int], edit rng: Rng) -> Arrangement {
  claim every swap in result.swaps { open.has(swap.from) and open.has(swap.to) }

  var draft = Draft(survey), swaps = List<Swap>()
  var score = draft.score()
  patience = max(least_patience, patience_per_plot * open.size)

  // These are positions in `open`.
  var planted = List.filled_by(open.size, i => i).filter(i => draft.is_planted(open[i]))
  for aim in Aim.all {
    var idle = 0
    while idle < patience and score != Score {} {
      idle += 1
      (plant, target) = (rng.below(planted.size), rng.below(open.size))
      swap = Swap { from: open[planted[plant]], to: open[target] }
      if not draft.is_changed_by(swap) { continue }

      draft.swap(swap)
      new_score = draft.score()
      if rank(new_score, aim) > rank(score, aim) {
        draft.swap(swap)
        continue
      }

      if rank(new_score, aim) < rank(score, aim) { idle = 0 }
      if not draft.is_planted(swap.from) { planted[plant] = target }
      score = new_score
      swaps.push(swap)
    }
  }

  Arrangement { swaps, score }
}
