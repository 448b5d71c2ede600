// What it means for a layout to treat a variety badly, in README.md's words. Nothing here runs.
// These are the definitions that the survey, the findings and the swaps are proved against.
import ./chains { grows_in }
import ./field { Field }
import ./plot { Block, Entry, max_blocks }
import ./survey { Hazard }

spec fn all_plots(field: Field) -> [Int] { range_list(0, field.plots.size) }

pub spec fn grows_at(field: Field, entry: Entry, at: Int) -> Bool {
  field.plots.get(at) is some(plot) and plot.plant is some(plant) and plant.entry == entry
}

pub spec fn plots_of(field: Field, entry: Entry) -> [Int] {
  claim every at in result { grows_at(field, entry, at) }
  claim every at in 0..field.plots.size { result.has(at) == grows_at(field, entry, at) }
  claim result.is_empty() or usable_area(field) > 0

  all_plots(field).filter(at => grows_at(field, entry, at))
}

pub spec fn has_hazard(field: Field, at: Int, hazard: Hazard) -> Bool {
  plot = field.plots.get(at) else return false
  match hazard {
    :wet => plot.ground == :wet
    :edge => plot.ground != :unusable and field.has_open_side(at)
  }
}

pub spec fn usable_area(field: Field) -> Int { field.plots.count(plot => plot.ground != :unusable) }

pub spec fn hazard_area(field: Field, hazard: Hazard) -> Int {
  all_plots(field).count(at => has_hazard(field, at, hazard))
}

pub spec fn plants_on(field: Field, entry: Entry, hazard: Hazard) -> Int {
  plots_of(field, entry).count(at => has_hazard(field, at, hazard))
}

// The hazard has over half of the variety's plots, and a larger share of them than of the field.
pub spec fn is_crowded(field: Field, entry: Entry, hazard: Hazard) -> Bool {
  opaque
  (exposed, plots) = (plants_on(field, entry, hazard), plots_of(field, entry).size)
  exposed * 2 > plots and exposed * usable_area(field) > hazard_area(field, hazard) * plots
}

pub spec fn grows_beside(field: Field, entry: Entry, at: Int) -> Bool {
  any other in 0..field.plots.size { field.touches(at, other) and grows_at(field, entry, other) }
}

// The variety has two or more plots, and each touches one of the neighbor's.
pub spec fn is_always_beside(field: Field, entry: Entry, neighbor: Entry) -> Bool {
  opaque
  plots = plots_of(field, entry)
  entry != neighbor and plots.size >= 2 and every at in plots { grows_beside(field, neighbor, at) }
}

pub spec fn blocks_of(field: Field, entry: Entry) -> [Int] {
  range_list(0, max_blocks).filter(it => 0 <= it < max_blocks and grows_in(field.plots, entry, it))
}

pub spec fn plants_outside_blocks(field: Field, entry: Entry) -> Int {
  plots_of(field, entry).count(at => field.plots.get(at)?.block is none)
}

// A list that has each of a variety's blocks just once is as long as any other that does.
pub proof fn blocks_are_counted(field: Field, entry: Entry, blocks: [Block]) {
  require blocks.all_distinct(block => block)
  require every block: Block { blocks.has(block) == grows_in(field.plots, entry, block) }
  claim blocks.size == blocks_of(field, entry).size

  prove every it in blocks_of(field, entry) { 0 <= it < max_blocks and blocks.has(it) }
  prove every it in blocks {
    range_list(0, max_blocks)[it] == it and blocks_of(field, entry).has(it)
  }

  same_members_same_size(blocks, blocks_of(field, entry))
}

proof fn same_members_same_size(these: [Int], those: [Int]) {
  require these.all_distinct(it => it) and those.all_distinct(it => it)
  require every it in these { those.has(it) }
  require every it in those { these.has(it) }
  claim these.size == those.size

  pigeonhole(these, it => it, those)
  pigeonhole(those, it => it, these)
}
