// Gives plants their plots, for Scatter and for a fresh layout's first try.
import ./field { Field, keeps_ground }
import ./plot { Block, Entry, Plant }

// Each plant in turn takes an open plot, in a block that has the fewest of its variety. Of those it
// takes the first, so shuffle the plots to deal at random.
pub fn deal(field: Field, open: [Int], plants: [Entry]) -> Field {
  proved require are_empty(field, open)
  claim adds(field, result, open, plants)

  var dealt = copy field, empty: List<Int> = open
  for done, entry in plants {
    invariant adds(field, dealt, open, plants[..done])
    invariant are_empty(dealt, empty) and every at in empty { open.has(at) }

    counts = counts_by_block(dealt, entry)
    at = empty.min_by(it => counts.get(dealt.plots[it].block) else 0)
      else panic("there are more plants than plots")
    empty.retain(it => it != at)
    dealt.plots[at].plant = Plant { entry }
  }

  dealt
}

fn counts_by_block(field: Field, entry: Entry) -> Map<Block?, Int> {
  var counts = Map<Block?, Int>()
  for plot in field.plots {
    if plot.entry() == entry { counts.get_or_insert(plot.block, 0) += 1 }
  }

  counts
}

pub spec fn are_empty(field: Field, plots: [Int]) -> Bool {
  every at in plots { field.plots.get(at) is some(plot) and plot.plant is none }
}

// `after` is `before` with just these plants added, in open plots.
pub spec fn adds(before: Field, after: Field, open: [Int], plants: [Entry]) -> Bool {
  changes_only(before, after, open) and every entry: Entry {
    after.plot_count(entry) == before.plot_count(entry) + plants.count(it => it == entry)
  }
}

// The fields differ only in the plants of these plots, and no more are established.
pub spec fn changes_only(before: Field, after: Field, open: [Int]) -> Bool {
  keeps_ground(before, after)
    and marks_none(before, after)
    and every at, plot in before.plots { open.has(at) or after.plots[at] == plot }
}

pub spec fn marks_none(before: Field, after: Field) -> Bool {
  after.plots.size == before.plots.size and every at, plot in after.plots {
    before.plots[at].is_established() or not plot.is_established()
  }
}
