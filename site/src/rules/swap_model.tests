// A slow, plain reading of README.md's rules for swaps, which tries every pair of plots. It shares
// only types with the code that it checks, and calls none of its functions.
import ./effects { Gain }
import ./field { Field, Swap }
import ./findings { Problem }
import ./plot { Block, Entry, Plot }
import ./survey { Hazard }
import ./trial { Trial }

// How one variety fares.
pub data Standing {
  // Varieties that can be compared have the same number here.
  group: Int,
  blocks: Int,
  outside_blocks: Int,
  // How many blocks have plants but lack it, or 0 if it isn't a standard.
  missing_from: Int,
  // How many of its plots have each hazard, or 0 if it isn't crowded onto it.
  crowding: Map<Hazard, Int>,
  always_beside: List<Entry>,
}

pub data Outcome { swap: Swap, before: Map<Entry, Standing>, after: Map<Entry, Standing> }

// Each swap is here once, with its earlier plot first.
pub fn harmless_swaps(trial: Trial) -> List<Outcome> {
  field = trial.field
  before = standings(field, trial)
  var found = List<Outcome>()
  for from in 0..field.plots.size {
    for to in from + 1..field.plots.size {
      found.push(outcome_if_harmless(trial, before, Swap { from, to }) else continue)
    }
  }

  found
}

// It's none if the swap isn't allowed, or does harm.
pub fn judge(trial: Trial, swap: Swap) -> Outcome? {
  outcome_if_harmless(trial, standings(trial.field, trial), swap)
}

fn outcome_if_harmless(trial: Trial, before: Map<Entry, Standing>, swap: Swap) -> Outcome? {
  field = trial.field
  after = standings(try dig(field, swap), trial)
  if not is_harmless(before, after) or not blocks_mixed_by(field, swap).is_empty() { return none }
  Outcome { swap, before, after }
}

// It's none if the swap isn't allowed.
pub fn dig(field: Field, swap: Swap) -> Field? {
  (from, to) = (field.plots[swap.from], field.plots[swap.to])
  if from.plant == to.plant { return none }
  if [from, to].any(it => it.ground == :unusable or it.plant?.is_established == true) {
    return none
  }

  var plots = field.plots
  plots[swap.from].plant = to.plant
  plots[swap.to].plant = from.plant
  Field { ..field, plots }
}

// The blocks that have plants on both kinds of ground after the swap, and didn't before.
fn blocks_mixed_by(field: Field, swap: Swap) -> List<Block> {
  before = mixed_in(field)
  mixed_in(dig(field, swap) else panic("the swap isn't allowed")).filter(it => not before.has(it))
}

fn mixed_in(field: Field) -> List<Block> {
  var mixed = List<Block>()
  for block, plots in field.plots.filter(it => it.plant is not none).group_by(it => it.block) {
    if plots.any(it => it.ground != plots[0].ground) { mixed.push(block else continue) }
  }

  mixed
}

pub fn Outcome.eases(self, problem: Problem) -> Bool {
  match problem {
    :cut_off(group) => @after.count((_, it) => it.group == @after[group[0]].group) > group.size
    :unblocked => @before.any((entry, was) => @after[entry].outside_blocks < was.outside_blocks)
    :missing_standard(entry) => @after[entry].missing_from < @before[entry].missing_from
    :crowded(entry, hazard) => @after[entry].crowding[hazard] < @before[entry].crowding[hazard]
    :same_neighbor(a, b) => @frees(a, b) or @frees(b, a)
    :unplanted(_) | :mixed_block(_) | :overplanted(_) => false
  }
}

// Whether the field after the swap is as the gain says.
pub fn Outcome.bears_out(self, gain: Gain) -> Bool {
  match gain {
    :links(pairs) => pairs > 0 and linked_pairs(@after) == linked_pairs(@before) + pairs
    :into_block(entry) => @after[entry].outside_blocks < @before[entry].outside_blocks
    :less_missing(entry) => @eases(:missing_standard(entry))
    :less_crowded(entry, hazard) => @eases(:crowded(entry, hazard))
    :parted(a, b) => @parts(a, b)
    :half_parted(freed, stays) => @frees(freed, stays) and @after[stays].always_beside.has(freed)
  }
}

pub fn Outcome.parts(self, a: Entry, b: Entry) -> Bool {
  @eases(:same_neighbor(a, b))
    and not @after[a].always_beside.has(b)
    and not @after[b].always_beside.has(a)
}

fn Outcome.frees(self, entry: Entry, neighbor: Entry) -> Bool {
  @before[entry].always_beside.has(neighbor) and not @after[entry].always_beside.has(neighbor)
}

fn linked_pairs(all: Map<Entry, Standing>) -> Int {
  all.keys().sum(a => all.count((b, it) => a < b and it.group == all[a].group))
}

fn is_harmless(before: Map<Entry, Standing>, after: Map<Entry, Standing>) -> Bool {
  before.all((entry, was) => {
    now = after[entry]
    before.all((other, it) => it.group != was.group or after[other].group == now.group)
      and Hazard.all.all(hazard => now.crowding[hazard] <= was.crowding[hazard])
      and now.always_beside.all(other => was.always_beside.has(other))
      and now.blocks >= was.blocks
      and now.outside_blocks <= was.outside_blocks
      and now.missing_from <= was.missing_from
  })
}

// A usable plot, and the usable plots on its sides.
data Site { plot: Plot, beside: List<Plot> }

fn sites_in(field: Field) -> List<Site> {
  var sites = List<Site>()
  for row in 0..field.rows {
    for column in 0..field.columns {
      at = row * field.columns + column
      if field.plots[at].ground == :unusable { continue }

      var beside = List<Plot>()
      if row > 0 { beside.push(field.plots[at - field.columns]) }
      if row < field.rows - 1 { beside.push(field.plots[at + field.columns]) }
      if column > 0 { beside.push(field.plots[at - 1]) }
      if column < field.columns - 1 { beside.push(field.plots[at + 1]) }
      beside.retain(it => it.ground != :unusable)
      sites.push(Site { plot: field.plots[at], beside })
    }
  }

  sites
}

fn Site.has(self, hazard: Hazard) -> Bool {
  match hazard {
    :wet => @plot.ground == :wet
    :edge => @beside.size < 4
  }
}

// The trial only says which varieties are standards.
fn standings(field: Field, trial: Trial) -> Map<Entry, Standing> {
  sites = sites_in(field)
  areas = Map.of(Hazard.all, hazard => (hazard, sites.count(it => it.has(hazard))))
  by_entry = sites.filter(it => it.plot.plant is not none).group_by(it => it.plot.plant?.entry)
  standards = trial.varieties.filter(it => it.is_standard).map(it => it.entry)

  var found = Map<Entry, Standing>()
  for entry, group in lowest_linked(field) {
    own = by_entry[entry]
    found[entry] = Standing {
      group,
      blocks: Set.of(own.filter_map(it => it.plot.block)).size,
      outside_blocks: own.count(it => it.plot.block is none),
      missing_from: if standards.has(entry) { blocks_without(field, own) } else { 0 },
      crowding: Map.of(Hazard.all, it => (it, crowded_plots(own, it, areas[it], sites.size))),
      always_beside: own[0].beside.filter_map(it => it.plant?.entry).filter(other => {
        other != entry
          and own.size >= 2
          and own.all(site => site.beside.any(it => it.plant?.entry == other))
      }),
    }
  }

  found
}

fn blocks_without(field: Field, own: [Site]) -> Int {
  planted = Set.of(field.plots.filter(it => it.plant is not none).filter_map(it => it.block))
  planted.count(block => not own.any(it => it.plot.block == block))
}

fn crowded_plots(own: [Site], hazard: Hazard, hazard_area: Int, field_area: Int) -> Int {
  count = own.count(it => it.has(hazard))
  if count * 2 > own.size and count * field_area > hazard_area * own.size { count } else { 0 }
}

// Passes the lowest entry between plants and their blocks, until nothing changes.
fn lowest_linked(field: Field) -> Map<Entry, Int> {
  var of_entry = Map.of(field.plots.filter_map(plot => plot.plant?.entry), it => (it, Int(it)))
  var of_block = Map<Int, Int>()
  loop {
    var is_settled = true
    for plot in field.plots {
      entry = plot.plant?.entry else continue
      block = plot.block else continue
      if of_block.get(block) == of_entry[entry] { continue }
      lowest = min(of_entry[entry], of_block.get(block) else entry)
      of_entry[entry] = lowest
      of_block[block] = lowest
      is_settled = false
    }

    if is_settled { return of_entry }
  }
}
