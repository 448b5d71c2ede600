// Judges a swap, by comparing the surveys from before it and after it.
import ./fairness {
  have_same_totals, is_always_beside, is_crowded, is_harmless, is_no_worse_off, keeps_links,
  keeps_standards, missing_count, mixes_no_block, plants_on, plants_outside_blocks,
}
import ./field { Field }
import ./findings { Problem, mixes_ground }
import ./plot { Entry, max_blocks }
import ./survey { Hazard, Survey, Tally }

pub type Gain =
  | links(pairs: Int)
  | into_block(Entry)
  // The standard is missing from fewer blocks.
  | less_missing(Entry)
  | less_crowded(Entry, Hazard)
  | parted(entry: Entry, neighbor: Entry)
  // One is no longer always beside the other, which stays always beside it.
  | half_parted(freed: Entry, stays: Entry)

// Whether what a gain says is so. `new_pairs` is how many more pairs of varieties are linked.
pub spec fn Gain.is_true(self, before: Field, after: Field, new_pairs: Int) -> Bool {
  opaque
  match self {
    :links(pairs) => pairs > 0 and pairs == new_pairs
    :into_block(entry) => plants_outside_blocks(after, entry) < plants_outside_blocks(before, entry)
    :less_missing(entry) => missing_count(after, entry) < missing_count(before, entry)
    :less_crowded(entry, hazard) => is_crowded(before, entry, hazard)
      and plants_on(after, entry, hazard) < plants_on(before, entry, hazard)
    :parted(a, b) => is_freed(before, after, a, b) and not is_always_beside(after, b, a)
    :half_parted(a, b) => is_freed(before, after, a, b) and is_always_beside(after, b, a)
  }
}

spec fn is_freed(before: Field, after: Field, entry: Entry, neighbor: Entry) -> Bool {
  is_always_beside(before, entry, neighbor) and not is_always_beside(after, entry, neighbor)
}

pub fn gains_between(before: Survey, after: Survey) -> List<Gain> {
  proved require have_same_totals(before.field, after.field)
  claim every gain in result {
    gain.is_true(before.field, after.field, after.comparable_pairs - before.comparable_pairs)
  }

  var gains = List<Gain>()
  new_pairs = after.comparable_pairs - before.comparable_pairs
  if new_pairs > 0 { gains.push(:links(new_pairs)) }

  for entry in before.standards {
    if after.blocks_lacking(entry).size < before.blocks_lacking(entry).size {
      gains.push(:less_missing(entry))
    }
  }

  for entry, was in before.tallies {
    invariant every gain in gains { gain.is_true(before.field, after.field, new_pairs) }

    now = after.tally(entry)
    prove was.entry == entry and was.is_of(before.field)

    if now.unblocked_count() < was.unblocked_count() { gains.push(:into_block(entry)) }
    for hazard in Hazard.all {
      if now.exposure(hazard).excess() < was.exposure(hazard).excess() {
        prove now.exposure(hazard).is_of(after.field, entry, hazard)
        gains.push(:less_crowded(entry, hazard))
      }
    }

    for neighbor in was.constant_neighbors {
      if now.constant_neighbors.has(neighbor) or gains.has(:parted(neighbor, entry)) { continue }
      stays = after.tally(neighbor).constant_neighbors.has(entry)
      prove is_freed(before.field, after.field, entry, neighbor)
      gains.push(if stays { :half_parted(entry, neighbor) } else { :parted(entry, neighbor) })
    }
  }

  gains
}

pub fn Gain.eases(self, problem: Problem, after: Survey) -> Bool {
  match self {
    :links(_) => problem is :cut_off(group)
      and after.tallies.count((entry, _) => after.groups.are_comparable(entry, group[0]))
        > group.size
    :into_block(_) => problem is :unblocked
    :less_missing(entry) => problem == :missing_standard(entry)
    :less_crowded(entry, hazard) => problem == :crowded(entry, hazard)
    :parted(a, b) | :half_parted(a, b) => is_about_neighbors(problem, a, b)
  }
}

pub fn Gain.half_mends(self, problem: Problem) -> Bool {
  self is :half_parted(a, b) and is_about_neighbors(problem, a, b)
}

fn is_about_neighbors(problem: Problem, a: Entry, b: Entry) -> Bool {
  problem == :same_neighbor(a, b) or problem == :same_neighbor(b, a)
}

// Whether any variety or block is worse off in any way, however much another has gained.
pub fn does_harm(before: Survey, after: Survey) -> Bool {
  proved require have_same_totals(before.field, after.field)
  claim result == not is_harmless(before.field, after.field, before.standards)

  prove every entry: Entry {
    if not before.tallies.has(entry) { is_no_worse_off(before.field, after.field, entry) }
  } by {
    fairness.unplanted_is_unharmed(before.field, after.field, entry)
  }

  before.tallies.any((entry, _) => is_worse(before, after, entry))
    or loses_a_link(before, after)
    or mixes_a_block(before.field, after.field)
    or sets_back_a_standard(before, after)
}

fn sets_back_a_standard(before: Survey, after: Survey) -> Bool {
  claim result == not keeps_standards(before.field, after.field, before.standards)

  before.standards.any(it => after.blocks_lacking(it).size > before.blocks_lacking(it).size)
}

fn mixes_a_block(before: Field, after: Field) -> Bool {
  claim result == not mixes_no_block(before, after)

  for block in 0..max_blocks {
    if mixes_ground(after, block) and not mixes_ground(before, block) { return true }
  }

  false
}

fn loses_a_link(before: Survey, after: Survey) -> Bool {
  claim result == not keeps_links(before.field, after.field)

  proof fairness.only_plants_in_blocks_link(before.field)
  prove every a: Entry { before.tallies.keys().has(a) == before.tallies.has(a) }
  not before.groups.stay_whole_in(after.groups, before.tallies.keys())
}

fn is_worse(before: Survey, after: Survey, entry: Entry) -> Bool {
  proved require have_same_totals(before.field, after.field)
  claim result == not is_no_worse_off(before.field, after.field, entry)

  was = before.tally(entry)
  now = after.tally(entry)
  prove now.wet.fair == was.wet.fair and now.edge.fair == was.edge.fair
  prove was.distinct_blocks().size == fairness.blocks_of(before.field, entry).size
  prove now.distinct_blocks().size == fairness.blocks_of(after.field, entry).size
  now.wet.excess() > was.wet.excess()
    or now.edge.excess() > was.edge.excess()
    or now.unblocked_count() > was.unblocked_count()
    or now.distinct_blocks().size < was.distinct_blocks().size
    or now.constant_neighbors.any(neighbor => not was.constant_neighbors.has(neighbor))
}
