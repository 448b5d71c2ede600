// Measures how a layout treats each variety. The findings and the swaps are both worked out from
// this.
import ./chains { are_all_linked, grows_in, linked_pairs }
import ./fairness {
  blocks_of, grows_at, grows_beside, has_hazard, has_plants, hazard_area, is_always_beside,
  is_crowded, is_missing_from, missing_count, plants_on, plants_outside_blocks, plots_of,
  usable_area,
}
import ./field { Field }
import ./linking { Groups, find_groups, pair_count }
import ./plot { Block, Entry, max_blocks }
import ./trial { Trial }

// Something about a plot that changes the yield of whatever grows there.
pub type Hazard = wet | edge

// How many of a variety's plots have a hazard, and the most that would be fair.
pub data Exposure { count: Int, fair: Int }

pub fn Exposure.excess(self) -> Int { max(0, @count - @fair) }

pub data Tally {
  entry: Entry,
  plots: List<Int>,
  // The block of each plot that has one, so a block may be here twice.
  blocks: List<Block>,
  wet: Exposure,
  edge: Exposure,
  // The varieties that are beside every one of its plots.
  constant_neighbors: List<Entry>,
}

// All that the tally says is true of this field.
pub spec fn Tally.is_of(self, field: Field) -> Bool {
  @plots == plots_of(field, @entry)
    and (every block: Block { @blocks.has(block) == grows_in(field.plots, @entry, block) })
    and @plots.size - @blocks.size == plants_outside_blocks(field, @entry)
    and @wet.is_of(field, @entry, :wet)
    and @edge.is_of(field, @entry, :edge)
    and every other: Entry {
      @constant_neighbors.has(other) == is_always_beside(field, @entry, other)
    }
}

pub spec fn Exposure.is_of(self, field: Field, entry: Entry, hazard: Hazard) -> Bool {
  @count == plants_on(field, entry, hazard)
    and (@count > @fair) == is_crowded(field, entry, hazard)
    and @fair
      == fair_share(plots_of(field, entry).size, hazard_area(field, hazard), usable_area(field))
}

// What's fair doesn't depend on where the plants are, so no swap changes it.
spec fn fair_share(plots: Int, exposed_area: Int, area: Int) -> Int {
  opaque
  max(plots / 2, if area == 0 { 0 } else { plots * exposed_area / area })
}

pub type Survey {
  pub readonly field: Field,
  pub readonly standards: List<Entry>,
  edges: List<Bool>,
  planted_blocks: Set<Block>,
  pub readonly groups: Groups,
  pub readonly tallies: Map<Entry, Tally>,
  pub readonly comparable_pairs: Int,
}
  claim @groups.are_of(@field.plots)
  claim every entry, tally in @tallies { tally.entry == entry and tally.is_of(@field) }
  claim every entry: Entry { @tallies.has(entry) or plots_of(@field, entry).is_empty() }
  claim are_edges_of(@edges, @field)
  claim every block: Block { @planted_blocks.has(block) == has_plants(@field, block) }

spec fn are_edges_of(edges: [Bool], field: Field) -> Bool {
  edges.size == field.plots.size
    and every at, is_edge in edges { is_edge == has_hazard(field, at, :edge) }
}

pub spec fn Survey.is_of(self, trial: Trial) -> Bool {
  @field == trial.field
    and @standards == trial.standards()
    and @comparable_pairs == linked_pairs(trial.field.plots, trial.entries())
}

pub fn Survey.new(trial: Trial) -> Survey {
  claim result.is_of(trial)

  // This is the verdict's "Every variety can be compared".
  claim (result.comparable_pairs == pair_count(trial.varieties.size))
      == are_all_linked(trial.field.plots, trial.entries()) by {
    chains.full_count_links_all(trial.field.plots, trial.entries())
  }

  field = trial.field
  edges = List.filled_by(field.plots.size, at => field.is_edge(at))
  usable = field.plots.count(plot => plot.ground != :unusable)
  wet_share = Share { exposed: field.plots.count(plot => plot.ground == :wet), plots: usable }
  edge_share = Share { exposed: edges.count(is_edge => is_edge), plots: usable }

  prove are_edges_of(edges, field)
  proof areas_are_counted(field, edges, edges.size)

  var tallies = Map<Entry, Tally>()
  for entry, plots in plots_by_entry(trial) {
    invariant every done, tally in tallies { tally.entry == done and tally.is_of(field) }

    prove plots == plots_of(field, entry)
    on_wet = Share { exposed: plots.count(at => field.plots[at].ground == :wet), plots: plots.size }
    on_edge = Share { exposed: plots.count(at => edges[at]), plots: plots.size }
    (wet, edge) = (exposure(on_wet, wet_share), exposure(on_edge, edge_share))
    prove on_wet.exposed == plants_on(field, entry, :wet)
    prove on_edge.exposed == plants_on(field, entry, :edge)
    proof crowded_past_fair_share(field, entry, :wet)
    proof crowded_past_fair_share(field, entry, :edge)
    prove wet.is_of(field, entry, :wet) and edge.is_of(field, entry, :edge)
    tallies[entry] = Tally {
      entry,
      plots,
      blocks: blocks_at(field, plots),
      wet,
      edge,
      constant_neighbors: constant_neighbors(field, entry, plots),
    }

    prove tallies[entry].is_of(field)
  }

  groups = find_groups(field.plots)
  Survey {
    field,
    standards: trial.standards(),
    edges,
    planted_blocks: planted_blocks(field),
    groups,
    tallies,
    comparable_pairs: groups.comparable_pairs(trial.entries()),
  }
}

pub fn Survey.tally(self, entry: Entry) -> read Tally {
  claim result.entry == entry and result.is_of(@field)

  @tallies.get(entry) else panic("no variety has this entry")
}

pub fn Survey.is_exposed(self, at: Int, hazard: Hazard) -> Bool {
  claim if 0 <= at < @field.plots.size { result == has_hazard(@field, at, hazard) }

  match hazard {
    :wet => @field.plots[at].ground == :wet
    :edge => @edges[at]
  }
}

// The blocks that have plants, but none of this variety. There are none if it isn't on the map.
pub fn Survey.blocks_lacking(self, entry: Entry) -> List<Block> {
  claim result.size == missing_count(@field, entry)
  claim every block: Block { result.has(block) == is_missing_from(@field, entry, block) }

  tally = @tally(entry)
  var lacking = List<Block>()
  for block in 0..max_blocks {
    invariant lacking.size == range_list(0, block).count(it => is_missing_from(@field, entry, it))
    invariant every it: Block {
      lacking.has(it) == (it < block and is_missing_from(@field, entry, it))
    }

    if not tally.plots.is_empty() and @planted_blocks.has(block) and not tally.blocks.has(block) {
      lacking.push(block)
    }
  }

  lacking
}

pub fn Tally.exposure(self, hazard: Hazard) -> Exposure {
  match hazard {
    :wet => @wet
    :edge => @edge
  }
}

pub fn Tally.distinct_blocks(self) -> List<Block> {
  claim every field: Field {
    if @is_of(field) { result.size == blocks_of(field, @entry).size }
  } by {
    fairness.blocks_are_counted(field, @entry, result)
  }

  distinct(@blocks)
}

pub fn Tally.unblocked_count(self) -> Int { @plots.size - @blocks.size }

fn plots_by_entry(trial: Trial) -> Map<Entry, List<Int>> {
  claim every entry: Entry { (result.get(entry) else []) == plots_of(trial.field, entry) }
  claim every variety in trial.varieties { result.has(variety.entry) }

  var found = Map.of(trial.varieties, variety => (variety.entry, List<Int>()))
  for at, plot in trial.field.plots {
    invariant every entry: Entry {
      (found.get(entry) else []) == range_list(0, at).filter(it => grows_at(trial.field, entry, it))
    }

    if plot.entry() is some(entry) { found.get_or_insert(entry, []).push(at) }
  }

  found
}

fn planted_blocks(field: Field) -> Set<Block> {
  claim every block: Block { result.has(block) == has_plants(field, block) }

  var planted = Set<Block>()
  for plot in field.plots {
    if plot.is_planted() and plot.block is some(block) { planted.add(block) }
  }

  planted
}

fn blocks_at(field: Field, plots: [Int]) -> List<Block> {
  proved require every at in plots { 0 <= at < field.plots.size }
  claim every block: Block {
    result.has(block) == any at in plots { field.plots[at].block == block }
  }

  claim plots.size - result.size == plots.count(at => field.plots.get(at)?.block is none)

  plots.filter_map(at => field.plots[at].block)
}

proof fn crowded_past_fair_share(field: Field, entry: Entry, hazard: Hazard) {
  spec fair =
    fair_share(plots_of(field, entry).size, hazard_area(field, hazard), usable_area(field))
  claim is_crowded(field, entry, hazard) == (plants_on(field, entry, hazard) > fair)
}

proof fn areas_are_counted(field: Field, edges: [Bool], end: Int) {
  require are_edges_of(edges, field) and 0 <= end <= edges.size
  claim field.plots[..end].count(plot => plot.ground == :wet)
    == range_list(0, end).count(at => has_hazard(field, at, :wet))
  claim edges[..end].count(is_edge => is_edge)
    == range_list(0, end).count(at => has_hazard(field, at, :edge))

  if end > 0 { areas_are_counted(field, edges, end - 1) }
}

data Share { exposed: Size, plots: Size } where exposed <= plots

// A variety is crowded onto a hazard if that has over half of its plots, and a larger share of them
// than of the whole field. So in a field that's wet all over, no variety is worse off than another.
fn exposure(variety: Share, field: Share) -> Exposure {
  spec is_most = variety.exposed * 2 > variety.plots
  spec is_over_share = variety.exposed * field.plots > field.exposed * variety.plots
  claim if field.plots > 0 { (result.excess() > 0) == (is_most and is_over_share) }
  claim result.fair == fair_share(variety.plots, field.exposed, field.plots)

  in_proportion = if field.plots == 0 { 0 } else { variety.plots * field.exposed / field.plots }
  Exposure { count: variety.exposed, fair: max(variety.plots / 2, in_proportion) }
}

// A lone plot is always beside its neighbors, so it takes two plots to have a constant one.
fn constant_neighbors(field: Field, entry: Entry, plots: [Int]) -> List<Entry> {
  proved require plots == plots_of(field, entry)
  claim every other: Entry { result.has(other) == is_always_beside(field, entry, other) }

  if plots.size < 2 { return [] }

  var constant = entries_beside(field, plots[0]).filter(other => other != entry)
  for next in 1..plots.size {
    invariant every other: Entry {
      constant.has(other)
        == (other != entry and every i in 0..next { grows_beside(field, other, plots[i]) })
    }

    beside = entries_beside(field, plots[next])
    constant.retain(other => beside.has(other))
  }

  distinct(constant)
}

fn entries_beside(field: Field, at: Int) -> List<Entry> {
  proved require 0 <= at < field.plots.size
  claim every entry: Entry { result.has(entry) == grows_beside(field, entry, at) }

  field.neighbors(at).filter_map(beside => field.plots[beside].entry())
}

fn distinct<T: Ordered + Equal + Copy + Owned>(items: [T]) -> List<T> {
  claim every item in items { result.has(item) }
  claim every item in result { items.has(item) }
  claim result.all_distinct(item => item)

  var kept = List<T>()
  for item in items.sorted() {
    if not kept.has(item) { kept.push(item) }
  }

  kept
}
