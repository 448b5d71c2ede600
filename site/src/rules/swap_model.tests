// A slow, plain reading of README.md's rules for swaps, which tries every pair of plots. It shares
// only the grid with the code that it checks.
import ./effects { Gain }
import ./field { Field, Swap }
import ./findings { Problem }
import ./plot { Entry }
import ./survey { Hazard }

// How one variety fares.
pub data Standing {
  // Varieties that can be compared have the same number here.
  group: Int,
  blocks: Int,
  outside_blocks: Int,
  // How many of its plots have each hazard, or 0 if it isn't crowded onto it.
  crowding: Map<Hazard, Int>,
  always_beside: List<Entry>,
}

pub data Outcome { swap: Swap, before: Map<Entry, Standing>, after: Map<Entry, Standing> }

// Each swap is here once, with its earlier plot first.
pub fn harmless_swaps(field: Field) -> List<Outcome> {
  before = standings(field)
  var found = List<Outcome>()
  for from in 0..field.plots.size {
    for to in from + 1..field.plots.size {
      swap = Swap { from, to }
      if not field.allows(swap) { continue }
      var swapped = copy field
      swapped.swap(swap)
      after = standings(swapped)
      if is_harmless(before, after) { found.push(Outcome { swap, before, after }) }
    }
  }

  found
}

pub fn Outcome.eases(self, problem: Problem) -> Bool {
  match problem {
    :cut_off(group) => @after.count((_, it) => it.group == @after[group[0]].group) > group.size
    :unblocked => @before.any((entry, was) => @after[entry].outside_blocks < was.outside_blocks)
    :crowded(entry, hazard) => @after[entry].crowding[hazard] < @before[entry].crowding[hazard]
    :same_neighbor(a, b) => @frees(a, b) or @frees(b, a)
    :unplanted(_) | :mixed_block(_) | :overplanted(_) => false
  }
}

// Whether the field after the swap is as the gain says.
pub fn Outcome.bears_out(self, gain: Gain) -> Bool {
  match gain {
    :links(pairs) => pairs > 0 and linked_pairs(@after) == linked_pairs(@before) + pairs
    :into_block(entry) => @after[entry].outside_blocks < @before[entry].outside_blocks
    :less_crowded(entry, hazard) => @eases(:crowded(entry, hazard))
    :parted(a, b) => @parts(a, b)
    :half_parted(freed, stays) => @frees(freed, stays) and @after[stays].always_beside.has(freed)
  }
}

pub fn Outcome.parts(self, a: Entry, b: Entry) -> Bool {
  @eases(:same_neighbor(a, b))
    and not @after[a].always_beside.has(b)
    and not @after[b].always_beside.has(a)
}

fn Outcome.frees(self, entry: Entry, neighbor: Entry) -> Bool {
  @before[entry].always_beside.has(neighbor) and not @after[entry].always_beside.has(neighbor)
}

fn linked_pairs(all: Map<Entry, Standing>) -> Int {
  all.keys().sum(a => all.count((b, it) => a < b and it.group == all[a].group))
}

fn is_harmless(before: Map<Entry, Standing>, after: Map<Entry, Standing>) -> Bool {
  before.all((entry, was) => {
    now = after[entry]
    before.all((other, it) => it.group != was.group or after[other].group == now.group)
      and Hazard.all.all(hazard => now.crowding[hazard] <= was.crowding[hazard])
      and now.always_beside.all(other => was.always_beside.has(other))
      and now.blocks >= was.blocks
      and now.outside_blocks <= was.outside_blocks
  })
}

fn standings(field: Field) -> Map<Entry, Standing> {
  usable = field.indexes_where(plot => plot.ground != :unusable)
  wet = field.indexes_where(plot => plot.ground == :wet)
  edge = usable.filter(at => field.is_edge(at))

  var found = Map<Entry, Standing>()
  for entry, group in lowest_linked(field) {
    plots = field.indexes_where(plot => plot.entry() == entry)
    var crowding = Map<Hazard, Int>()
    crowding[:wet] = crowded_plots(plots, wet, usable.size)
    crowding[:edge] = crowded_plots(plots, edge, usable.size)
    beside = plots.map(at => field.neighbors(at).filter_map(it => field.plots[it].entry()))
    found[entry] = Standing {
      group,
      blocks: Set.of(plots.filter_map(at => field.plots[at].block)).size,
      outside_blocks: plots.count(at => field.plots[at].block is none),
      crowding,
      always_beside: beside[0].filter(
        other => other != entry and plots.size >= 2 and beside.all(it => it.has(other))
      ),
    }
  }

  found
}

fn crowded_plots(plots: [Int], hazardous: [Int], field_size: Int) -> Int {
  count = plots.count(at => hazardous.has(at))
  if count * 2 > plots.size and count * field_size > hazardous.size * plots.size {
    count
  } else {
    0
  }
}

// Passes the lowest entry between plants and their blocks, until nothing changes.
fn lowest_linked(field: Field) -> Map<Entry, Int> {
  var of_entry = Map.of(field.plots.filter_map(plot => plot.entry()), it => (it, Int(it)))
  var of_block = Map<Int, Int>()
  loop {
    var is_settled = true
    for plot in field.plots {
      entry = plot.entry() else continue
      block = plot.block else continue
      if of_block.get(block) == of_entry[entry] { continue }
      lowest = min(of_entry[entry], of_block.get(block) else entry)
      of_entry[entry] = lowest
      of_block[block] = lowest
      is_settled = false
    }

    if is_settled { return of_entry }
  }
}
