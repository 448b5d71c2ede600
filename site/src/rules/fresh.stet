// Lays the whole trial out afresh, round its established plants.
import random { Rng }
import ./arranging { arrange, rank }
import ./field { Field }
import ./placing { counts_by_block }
import ./plot { Entry, Plant }
import ./room { Room, cleared, obstacle_to, ration }
import ./scoring { Score }
import ./survey { Survey }
import ./swaps { after_swaps, plan_swaps }
import ./trial { Trial }

pub const max_draw = 999999

pub type Draw = Int where 1 <= it <= max_draw, "Enter a whole number from 1 to 999999."

// A search can get stuck, so a smaller field gets as many fresh starts as would cover this many
// plots, up to a limit.
const plots_to_search = 900
const most_starts = 8

pub fn lay_out(trial: Trial, draw: Draw) -> Field {
  require obstacle_to(trial) is none

  // Nothing below can see where the other plants were.
  bare = cleared(trial)
  room = Room(bare.field)
  var rng = random.new(draw)
  plants = ration(bare, room.open.size, edit rng)

  var best = attempt(bare, room.open, plants, edit rng)
  for _ in 1..min(most_starts, plots_to_search / bare.field.plots.size) {
    if best.score == Score {} { break }
    next = attempt(bare, room.open, plants, edit rng)
    if rank(next.score, :spread) < rank(best.score, :spread) { best = next }
  }

  // Random tries may have missed a harmless swap that would help, and a plan misses none.
  steps = plan_swaps(Trial { ..bare, field: best.field }, off_limits: Set.of(room.passed_over))
  after_swaps(best.field, steps.map(step => step.swap))
}

data Attempt { field: Field, score: Score }

fn attempt(bare: Trial, open: [Int], plants: [Entry], edit rng: Rng) -> Attempt {
  // The standards get the first pick of the blocks.
  standards = bare.standards()
  field = deal(bare.field, open, plants.sorted_by(entry => not standards.has(entry)), edit rng)
  found = arrange(Survey(Trial { ..bare, field }), open, edit rng)
  Attempt { field: after_swaps(field, found.swaps), score: found.score }
}

// Gives each plant a plot at random, in a block that has the fewest of its variety.
fn deal(bare: Field, open: [Int], plants: [Entry], edit rng: Rng) -> Field {
  var field = copy bare, empty: List<Int> = open
  rng.shuffle(edit empty)
  for entry in plants {
    counts = counts_by_block(field, entry)
    at = empty.min_by(it => counts.get(field.plots[it].block) else 0)
      else panic("there are more plants than plots")
    empty.retain(it => it != at)
    field.plots[at].plant = Plant { entry }
  }

  field
}
