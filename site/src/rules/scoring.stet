// Scores a layout in a small part of the time that a survey takes, so that a search can try many
// thousands. A slip here makes a poorer layout, but no figure that's shown comes from here.
import ./field { Swap }
import ./linking { pair_count }
import ./plot { Block, max_blocks }
import ./survey { Survey }

// `depth` tells how far the problems are from being mended, which their count doesn't.
pub data Trouble { count: Int = 0, depth: Int = 0 }

fn Trouble.add(edit self, depth: Int) {
  if depth > 0 {
    @count += 1
    @depth += depth
  }
}

// It leaves out the problems that moving plants within their room can't change, such as a mixed
// block or a variety with no plot.
pub data Score {
  // Pairs of varieties that are both in blocks, but can't be compared.
  unlinked_pairs: Int = 0,
  standards: Trouble = Trouble {},
  others: Trouble = Trouble {},
  // Plants that are in a block with an earlier one of their variety.
  repeats: Int = 0,
}

data Site { block: Block?, is_wet: Bool, is_edge: Bool, neighbors: List<Int> }

data Crop { is_standard: Bool, fair_wet: Int, fair_edge: Int, plots: List<Int> }

// A layout to shuffle about. It has a crop for each variety on the map.
pub type Draft {
  sites: List<Site>,
  crops: List<Crop>,
  // The index of each plot's crop.
  crop_at: List<Int?>,
  block_sizes: List<Int>,
}

pub fn Draft.new(survey: Survey) -> Draft {
  field = survey.field
  sites = List.filled_by(field.plots.size, at => Site {
    block: field.plots[at].block,
    is_wet: survey.is_exposed(at, :wet),
    is_edge: survey.is_exposed(at, :edge),
    neighbors: field.neighbors(at),
  })

  var crops = List<Crop>(), crop_at = List<Int?>.filled(sites.size, none)
  for entry, tally in survey.tallies {
    if tally.plots.is_empty() { continue }
    for at in tally.plots { crop_at[at] = crops.size }
    crops.push(Crop {
      is_standard: survey.standards.has(entry),
      fair_wet: tally.wet.fair,
      fair_edge: tally.edge.fair,
      plots: tally.plots,
    })
  }

  block_sizes = List.filled_by(
    max_blocks,
    it => field.plots.count(plot => plot.block == it and plot.is_planted()),
  )
  Draft { sites, crops, crop_at, block_sizes }
}

pub fn Draft.is_planted(self, at: Int) -> Bool { @crop_at[at] is not none }

pub fn Draft.is_changed_by(self, swap: Swap) -> Bool { @crop_at[swap.from] != @crop_at[swap.to] }

// Making the same swap again undoes it.
pub fn Draft.swap(edit self, swap: Swap) {
  @carry(swap.from, swap.to)
  @carry(swap.to, swap.from)
  @crop_at.swap(swap.from, swap.to)
}

fn Draft.carry(edit self, from: Int, to: Int) {
  edit plots = @crops[@crop_at[from] else return].plots
  plots[plots.find(from) else panic("a crop lists each of its plots")] = to
  if @sites[from].block is some(block) { @block_sizes[block] -= 1 }
  if @sites[to].block is some(block) { @block_sizes[block] += 1 }
}

pub fn Draft.score(self) -> Score {
  var score = Score {}, links = Links(), last_crop_in = List.filled(max_blocks, -1)
  plants_in_blocks = @block_sizes.sum()
  for index, crop in @crops {
    var wet = 0, edge = 0, block_mates = 0, first_block: Block? = none
    for at in crop.plots {
      site = @sites[at]
      wet += Int(site.is_wet)
      edge += Int(site.is_edge)
      block = site.block else continue
      if last_crop_in[block] == index {
        score.repeats += 1
        continue
      }

      last_crop_in[block] = index
      block_mates += @block_sizes[block]
      if first_block is some(first) { links.join(first, block) } else { first_block = block }
    }

    if first_block is some(first) { links.add_variety(first) }
    edit trouble = if crop.is_standard { score.standards } else { score.others }
    trouble.add(wet - crop.fair_wet)
    trouble.add(edge - crop.fair_edge)

    // Counting plants, and not blocks, leads the search to empty a block that can't have it.
    if crop.is_standard { trouble.add(plants_in_blocks - block_mates) }
    @add_constant_neighbors(index, edit score)
  }

  groups = links.varieties.filter(size => size > 0)
  score.unlinked_pairs = pair_count(groups.sum()) - groups.sum(pair_count)
  score.others.count += max(0, groups.size - 1)
  score
}

// Two crops that are each always beside the other are one problem, which the first reports.
fn Draft.add_constant_neighbors(self, index: Int, edit score: Score) {
  crop = @crops[index]
  if crop.plots.size < 2 { return }
  around = @sites[crop.plots[0]].neighbors
  for i, at in around {
    other = @crop_at[at] else continue
    if not @is_always_beside(index, other) { continue }
    if around[..i].any(earlier => @crop_at[earlier] == other) { continue }
    is_mutual = @is_always_beside(other, index)
    if is_mutual and other < index { continue }

    is_for_standard = crop.is_standard or @crops[other].is_standard
    edit trouble = if is_for_standard { score.standards } else { score.others }
    trouble.add(1 + Int(is_mutual))
  }
}

fn Draft.is_always_beside(self, index: Int, other: Int) -> Bool {
  plots = @crops[index].plots
  if index == other or plots.size < 2 { return false }
  for i in reverse 0..plots.size {
    if not @sites[plots[i]].neighbors.any(at => @crop_at[at] == other) { return false }
  }

  true
}

// Groups of linked blocks. Each block leads to another in its group, and the last of them leads to
// itself, and has the group's count of varieties.
type Links { leads_to: List<Int>, varieties: List<Int> }

fn Links.new() -> Links {
  Links { leads_to: List.filled_by(max_blocks, it => it), varieties: List.filled(max_blocks, 0) }
}

fn Links.last_from(edit self, block: Block) -> Int {
  var at: Int = block
  while @leads_to[at] != at { at = @leads_to[at] }
  @leads_to[block] = at
  at
}

fn Links.add_variety(edit self, block: Block) {
  last = @last_from(block)
  @varieties[last] += 1
}

fn Links.join(edit self, one: Block, other: Block) {
  (a, b) = (@last_from(one), @last_from(other))
  if a == b { return }
  (kept, dropped) = if @varieties[a] > @varieties[b] { (a, b) } else { (b, a) }
  @leads_to[dropped] = kept
  @varieties[kept] += replace(edit @varieties[dropped], 0)
}
