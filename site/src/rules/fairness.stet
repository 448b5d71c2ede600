// What it means for a layout to treat a variety badly, in README.md's words. Nothing here runs.
// These are the definitions that the survey, the findings and the swaps are proved against.
import ./chains { are_linked, grows_in }
import ./field { Field, keeps_counts, keeps_ground }
import ./plot { Block, Entry, Ground, max_blocks }
import ./survey { Hazard }

spec fn all_plots(field: Field) -> [Int] { range_list(0, field.plots.size) }

pub spec fn grows_at(field: Field, entry: Entry, at: Int) -> Bool {
  field.plots.get(at) is some(plot) and plot.plant is some(plant) and plant.entry == entry
}

pub spec fn plots_of(field: Field, entry: Entry) -> [Int] {
  claim every at in result { grows_at(field, entry, at) }
  claim every at in 0..field.plots.size { result.has(at) == grows_at(field, entry, at) }
  claim result.is_empty() or usable_area(field) > 0

  all_plots(field).filter(at => grows_at(field, entry, at))
}

pub spec fn has_hazard(field: Field, at: Int, hazard: Hazard) -> Bool {
  plot = field.plots.get(at) else return false
  match hazard {
    :wet => plot.ground == :wet
    :edge => plot.ground != :unusable and field.has_open_side(at)
  }
}

pub spec fn usable_area(field: Field) -> Int { field.plots.count(plot => plot.ground != :unusable) }

pub spec fn hazard_area(field: Field, hazard: Hazard) -> Int {
  all_plots(field).count(at => has_hazard(field, at, hazard))
}

pub spec fn plants_on(field: Field, entry: Entry, hazard: Hazard) -> Int {
  plots_of(field, entry).count(at => has_hazard(field, at, hazard))
}

// The hazard has over half of the variety's plots, and a larger share of them than of the field.
pub spec fn is_crowded(field: Field, entry: Entry, hazard: Hazard) -> Bool {
  opaque
  (exposed, plots) = (plants_on(field, entry, hazard), plots_of(field, entry).size)
  exposed * 2 > plots and exposed * usable_area(field) > hazard_area(field, hazard) * plots
}

pub spec fn grows_beside(field: Field, entry: Entry, at: Int) -> Bool {
  any other in 0..field.plots.size { field.touches(at, other) and grows_at(field, entry, other) }
}

// The variety has two or more plots, and each touches one of the neighbor's.
pub spec fn is_always_beside(field: Field, entry: Entry, neighbor: Entry) -> Bool {
  opaque
  plots = plots_of(field, entry)
  entry != neighbor and plots.size >= 2 and every at in plots { grows_beside(field, neighbor, at) }
}

pub spec fn blocks_of(field: Field, entry: Entry) -> [Int] {
  range_list(0, max_blocks).filter(it => 0 <= it < max_blocks and grows_in(field.plots, entry, it))
}

pub spec fn is_in_a_block(field: Field, entry: Entry) -> Bool {
  any block: Block { grows_in(field.plots, entry, block) }
}

pub spec fn plants_outside_blocks(field: Field, entry: Entry) -> Int {
  plots_of(field, entry).count(at => field.plots.get(at)?.block is none)
}

pub spec fn has_plants(field: Field, block: Int) -> Bool {
  any plot in field.plots {
    plot.block is some(it) and it == block and plot.plant is not none
  }
}

// The variety is on the map, and this block has plants, but none of that variety's.
pub spec fn is_missing_from(field: Field, entry: Entry, block: Int) -> Bool {
  opaque
  0 <= block < max_blocks
    and not plots_of(field, entry).is_empty()
    and has_plants(field, block)
    and not grows_in(field.plots, entry, block)
}

pub spec fn missing_count(field: Field, entry: Entry) -> Int {
  range_list(0, max_blocks).count(block => is_missing_from(field, entry, block))
}

// The block has plants on wet ground and on dry.
pub spec fn is_mixed(field: Field, block: Block) -> Bool {
  opaque
  has_plant_on(field, block, :wet) and has_plant_on(field, block, :dry)
}

spec fn has_plant_on(field: Field, block: Block, ground: Ground) -> Bool {
  any plot in field.plots {
    plot.block == block and plot.ground == ground and plot.plant is not none
  }
}

// No comparison is lost, no block is newly mixed, no standard is missing from more blocks, and no
// variety is worse off.
pub spec fn is_harmless(before: Field, after: Field, standards: [Entry]) -> Bool {
  opaque
  keeps_links(before, after)
    and mixes_no_block(before, after)
    and keeps_standards(before, after, standards)
    and every entry: Entry { is_no_worse_off(before, after, entry) }
}

pub spec fn mixes_no_block(before: Field, after: Field) -> Bool {
  every block: Block {
    if is_mixed(after, block) { is_mixed(before, block) }
  }
}

pub spec fn keeps_standards(before: Field, after: Field, standards: [Entry]) -> Bool {
  every entry in standards { missing_count(after, entry) <= missing_count(before, entry) }
}

pub spec fn keeps_links(before: Field, after: Field) -> Bool {
  every a: Entry {
    every b: Entry {
      if are_linked(before.plots, a, b) { are_linked(after.plots, a, b) }
    }
  }
}

// The variety is crowded no further, has no new constant neighbor, is in no fewer blocks, and has
// no more plants outside them.
pub spec fn is_no_worse_off(before: Field, after: Field, entry: Entry) -> Bool {
  not is_crowded_further(before, after, entry, :wet)
    and not is_crowded_further(before, after, entry, :edge)
    and (every other: Entry {
      if is_always_beside(after, entry, other) { is_always_beside(before, entry, other) }
    })
    and blocks_of(after, entry).size >= blocks_of(before, entry).size
    and plants_outside_blocks(after, entry) <= plants_outside_blocks(before, entry)
}

spec fn is_crowded_further(before: Field, after: Field, entry: Entry, hazard: Hazard) -> Bool {
  is_crowded(after, entry, hazard)
    and plants_on(after, entry, hazard) > plants_on(before, entry, hazard)
}

// The two fields have as much of each kind of ground, and as many plants of each variety.
pub spec fn have_same_totals(before: Field, after: Field) -> Bool {
  usable_area(after) == usable_area(before)
    and hazard_area(after, :wet) == hazard_area(before, :wet)
    and hazard_area(after, :edge) == hazard_area(before, :edge)
    and every entry: Entry { plots_of(after, entry).size == plots_of(before, entry).size }
}

pub proof fn moving_plants_keeps_totals(before: Field, after: Field) {
  require keeps_ground(before, after) and keeps_counts(before, after)
  claim have_same_totals(before, after)

  prove every entry: Entry { plots_of(after, entry).size == plots_of(before, entry).size } by {
    plots_are_counted(before, entry, before.plots.size)
    plots_are_counted(after, entry, after.plots.size)
  }

  prove every at in 0..before.plots.size { after.has_open_side(at) == before.has_open_side(at) }

  count_same(
    all_plots(before),
    at => has_hazard(before, at, :wet),
    at => has_hazard(after, at, :wet),
  )
  count_same(
    all_plots(before),
    at => has_hazard(before, at, :edge),
    at => has_hazard(after, at, :edge),
  )
}

proof fn plots_are_counted(field: Field, entry: Entry, end: Int) {
  require 0 <= end <= field.plots.size
  claim range_list(0, end).filter(at => grows_at(field, entry, at)).size
    == field.plots[..end].count(plot => plot.entry() == entry)

  if end > 0 { plots_are_counted(field, entry, end - 1) }
}

pub proof fn unplanted_is_unharmed(before: Field, after: Field, entry: Entry) {
  require plots_of(before, entry).is_empty() and plots_of(after, entry).is_empty()
  claim is_no_worse_off(before, after, entry)

  prove every block: Block { not grows_in(before.plots, entry, block) }
}

pub proof fn only_plants_in_blocks_link(field: Field) {
  claim every a: Entry {
    every b: Entry {
      if a != b and are_linked(field.plots, a, b) {
        is_in_a_block(field, a) and is_in_a_block(field, b)
      }
    }
  }

  claim every entry: Entry {
    if is_in_a_block(field, entry) { plots_of(field, entry).size > 0 }
  }
}

// A list that has each of a variety's blocks just once is as long as any other that does.
pub proof fn blocks_are_counted(field: Field, entry: Entry, blocks: [Block]) {
  require blocks.all_distinct(block => block)
  require every block: Block { blocks.has(block) == grows_in(field.plots, entry, block) }
  claim blocks.size == blocks_of(field, entry).size

  prove every it in blocks {
    range_list(0, max_blocks)[it] == it and blocks_of(field, entry).has(it)
  }

  same_members_same_size(blocks, blocks_of(field, entry))
}

proof fn same_members_same_size(these: [Int], those: [Int]) {
  require these.all_distinct(it => it) and those.all_distinct(it => it)
  require every it in these { those.has(it) }
  require every it in those { these.has(it) }
  claim these.size == those.size

  pigeonhole(these, it => it, those)
  pigeonhole(those, it => it, these)
}
