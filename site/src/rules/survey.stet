// Measures how a layout treats each variety. The findings and the swaps are both worked out from
// this.
import ./chains { are_all_linked, linked_pairs }
import ./field { Field }
import ./linking { Groups, find_groups, pair_count }
import ./plot { Block, Entry }
import ./trial { Trial }

// Something about a plot that changes the yield of whatever grows there.
pub type Hazard = wet | edge

// How many of a variety's plots have a hazard, and the most that would be fair.
pub data Exposure { count: Int, fair: Int }

pub fn Exposure.excess(self) -> Int { max(0, @count - @fair) }

pub data Tally {
  entry: Entry,
  plots: List<Int>,
  // The block of each plot that has one, so a block may be here twice.
  blocks: List<Block>,
  wet: Exposure,
  edge: Exposure,
  // The varieties that are beside every one of its plots.
  constant_neighbors: List<Entry>,
}

pub type Survey {
  pub readonly field: Field,
  edges: List<Bool>,
  pub readonly groups: Groups,
  pub readonly tallies: Map<Entry, Tally>,
  pub readonly comparable_pairs: Int,
}
  claim @groups.are_of(@field.plots)

pub fn Survey.new(trial: Trial) -> Survey {
  claim result.field == trial.field

  // These are the verdict's count of pairs, and its "Every variety can be compared".
  claim result.comparable_pairs == linked_pairs(trial.field.plots, trial.entries())
  claim (result.comparable_pairs == pair_count(trial.varieties.size))
    == are_all_linked(trial.field.plots, trial.entries()) by {
    chains.full_count_links_all(trial.field.plots, trial.entries())
  }

  field = trial.field
  edges = List.filled_by(field.plots.size, at => field.is_edge(at))
  usable = field.plots.count(plot => plot.ground != :unusable)
  wet_share = Share { exposed: field.plots.count(plot => plot.ground == :wet), plots: usable }
  edge_share = Share { exposed: edges.count(is_edge => is_edge), plots: usable }

  var tallies = Map<Entry, Tally>()
  for entry, plots in plots_by_entry(trial) {
    on_wet = Share { exposed: plots.count(at => field.plots[at].ground == :wet), plots: plots.size }
    on_edge = Share { exposed: plots.count(at => edges[at]), plots: plots.size }
    tallies[entry] = Tally {
      entry,
      plots,
      blocks: plots.filter_map(at => field.plots[at].block),
      wet: exposure(on_wet, wet_share),
      edge: exposure(on_edge, edge_share),
      constant_neighbors: constant_neighbors(field, entry, plots),
    }
  }

  groups = find_groups(field.plots)
  Survey {
    field,
    edges,
    groups,
    tallies,
    comparable_pairs: groups.comparable_pairs(trial.entries()),
  }
}

pub fn Survey.tally(self, entry: Entry) -> read Tally {
  @tallies.get(entry) else panic("no variety has this entry")
}

pub fn Survey.is_exposed(self, at: Int, hazard: Hazard) -> Bool {
  match hazard {
    :wet => @field.plots[at].ground == :wet
    :edge => @edges[at]
  }
}

pub fn Tally.exposure(self, hazard: Hazard) -> Exposure {
  match hazard {
    :wet => @wet
    :edge => @edge
  }
}

pub fn Tally.distinct_blocks(self) -> List<Block> { distinct(@blocks) }

pub fn Tally.unblocked_count(self) -> Int { @plots.size - @blocks.size }

fn plots_by_entry(trial: Trial) -> Map<Entry, List<Int>> {
  var found = Map.of(trial.varieties, variety => (variety.entry, List<Int>()))
  for at, plot in trial.field.plots {
    if plot.entry() is some(entry) { found.get_or_insert(entry, []).push(at) }
  }

  found
}

data Share { exposed: Size, plots: Size } where exposed <= plots

// A variety is crowded onto a hazard if that has over half of its plots, and a larger share of them
// than of the whole field. So in a field that's wet all over, no variety is worse off than another.
fn exposure(variety: Share, field: Share) -> Exposure {
  spec is_most = variety.exposed * 2 > variety.plots
  spec is_over_share = variety.exposed * field.plots > field.exposed * variety.plots
  claim if field.plots > 0 { (result.excess() > 0) == (is_most and is_over_share) }

  in_proportion = if field.plots == 0 { 0 } else { variety.plots * field.exposed / field.plots }
  Exposure { count: variety.exposed, fair: max(variety.plots / 2, in_proportion) }
}

// A lone plot is always beside its neighbors, so it takes two plots to have a constant one.
fn constant_neighbors(field: Field, entry: Entry, plots: [Int]) -> List<Entry> {
  if plots.size < 2 { return [] }

  var constant = entries_beside(field, plots[0]).filter(other => other != entry)
  for at in plots[1..] {
    beside = entries_beside(field, at)
    constant.retain(other => beside.has(other))
  }

  distinct(constant)
}

fn entries_beside(field: Field, at: Int) -> List<Entry> {
  field.neighbors(at).filter_map(beside => field.plots[beside].entry())
}

fn distinct<T: Ordered + Equal + Copy + Owned>(items: [T]) -> List<T> {
  var kept = List<T>()
  for item in items.sorted() {
    if not kept.has(item) { kept.push(item) }
  }

  kept
}
