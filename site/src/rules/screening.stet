// Rules out most bad swaps in a small part of the time that a survey takes. As in candidates.stet,
// a swap may be let through in error, but never ruled out in error.
import ./field { Field, Swap }
import ./findings { Problem }
import ./plot { Entry, max_blocks, max_varieties }
import ./survey { Survey, Tally }

// With `must_free_both`, it isn't enough to free one of two constant neighbors from the other.
pub fn is_ruled_out(before: Survey, problem: Problem, swap: Swap, must_free_both: Bool) -> Bool {
  field = before.field
  after = SwappedField { field, swap }
  nearby = [swap.from, swap.to] + field.neighbors(swap.from) + field.neighbors(swap.to)
  if problem is :same_neighbor(a, b) {
    ties = [(a, b), (b, a)].filter(it => before.tally(it.0).constant_neighbors.has(it.1))
    freed = ties.count(it => after.frees(it.0, it.1, nearby))
    if freed == 0 or (must_free_both and freed < ties.size) { return true }
  }

  for at in nearby {
    entry = field.plots[at].entry() else continue
    if after.has_new_constant_neighbor(before.tally(entry)) { return true }
  }

  // This comes last, since it goes over every plant.
  groups = after.group_numbers(before.tallies)
  if problem is :cut_off(group) and groups.count(it => it == groups[group[0]]) <= group.size {
    return true
  }

  for at in [swap.from, swap.to] {
    moved = field.plots[at].entry() else continue
    for other, _ in before.tallies {
      if groups[other] != groups[moved] and before.groups.are_comparable(other, moved) {
        return true
      }
    }
  }

  false
}

// The field as it would be after a swap, without the cost of copying it.
type SwappedField { field: read Field, swap: Swap }

// Where the plant in a plot goes to, which is also where the plot's new plant comes from.
fn SwappedField.partner(self, at: Int) -> Int {
  if at == @swap.from { @swap.to } else if at == @swap.to { @swap.from } else { at }
}

// A number for each entry, which it shares with those that it would be linked to.
fn SwappedField.group_numbers(self, tallies: Map<Entry, Tally>) -> List<Int> {
  // Each entry leads to another in its group, and the last of them leads to itself.
  var leads_to = List.filled_by(max_varieties + 1, entry => entry)
  var first_in_block = List<Entry?>.filled(max_blocks, none)
  for entry, tally in tallies {
    for at in tally.plots {
      block = @field.plots[@partner(at)].block else continue
      first = first_in_block[block] else entry
      first_in_block[block] = first
      (kept, dropped) = (last_from(leads_to, first), last_from(leads_to, entry))
      leads_to[dropped] = kept
    }
  }

  leads_to.map(entry => last_from(leads_to, entry))
}

fn last_from(leads_to: [Int], start: Int) -> Int {
  var at = start
  while leads_to[at] != at { at = leads_to[at] }
  at
}

// Whether a plant of this entry, in one of these plots, would be away from the neighbor.
fn SwappedField.frees(self, entry: Entry, neighbor: Entry, plots: [Int]) -> Bool {
  plots.any(at => @field.plots[at].entry() == entry and not @entries_beside(at).has(neighbor))
}

fn SwappedField.has_new_constant_neighbor(self, was: Tally) -> Bool {
  was.plots.size >= 2 and @entries_beside(was.plots[0]).any(other => {
    other != was.entry
      and not was.constant_neighbors.has(other)
      and was.plots[1..].all(at => @entries_beside(at).has(other))
  })
}

// The varieties that would be beside the plant that's now in this plot.
fn SwappedField.entries_beside(self, at: Int) -> List<Entry> {
  @field.neighbors(@partner(at)).filter_map(beside => @field.plots[@partner(beside)].entry())
}
