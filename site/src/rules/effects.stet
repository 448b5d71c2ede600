// Judges a swap, by comparing the surveys from before it and after it.
import ./findings { Problem }
import ./plot { Entry }
import ./survey { Hazard, Survey, Tally }

pub type Gain =
  | links(pairs: Int)
  | into_block(Entry)
  | less_crowded(Entry, Hazard)
  | parted(entry: Entry, neighbor: Entry)
  // One is no longer always beside the other, which stays always beside it.
  | half_parted(freed: Entry, stays: Entry)

pub fn gains_between(before: Survey, after: Survey) -> List<Gain> {
  // Two varieties are called parted only if neither is left always beside the other.
  claim every gain in result {
    if gain is :parted(a, b) {
      not after.tally(a).constant_neighbors.has(b) and not after.tally(b).constant_neighbors.has(a)
    }
  }

  claim every gain in result {
    if gain is :half_parted(freed, stays) {
      not after.tally(freed).constant_neighbors.has(stays)
        and after.tally(stays).constant_neighbors.has(freed)
    }
  }

  var gains = List<Gain>()
  new_pairs = after.comparable_pairs - before.comparable_pairs
  if new_pairs > 0 { gains.push(:links(new_pairs)) }

  for entry, was in before.tallies {
    now = after.tally(entry)
    if now.unblocked_count() < was.unblocked_count() { gains.push(:into_block(entry)) }
    for hazard in Hazard.all {
      if now.exposure(hazard).excess() < was.exposure(hazard).excess() {
        gains.push(:less_crowded(entry, hazard))
      }
    }

    for neighbor in was.constant_neighbors {
      if now.constant_neighbors.has(neighbor) or gains.has(:parted(neighbor, entry)) { continue }
      stays = after.tally(neighbor).constant_neighbors.has(entry)
      gains.push(if stays { :half_parted(entry, neighbor) } else { :parted(entry, neighbor) })
    }
  }

  gains
}

pub fn Gain.eases(self, problem: Problem, after: Survey) -> Bool {
  match self {
    :links(_) => problem is :cut_off(group)
      and after.tallies.count((entry, _) => after.groups.are_comparable(entry, group[0]))
        > group.size
    :into_block(_) => problem is :unblocked
    :less_crowded(entry, hazard) => problem == :crowded(entry, hazard)
    :parted(a, b) | :half_parted(a, b) => is_about_neighbors(problem, a, b)
  }
}

pub fn Gain.half_mends(self, problem: Problem) -> Bool {
  self is :half_parted(a, b) and is_about_neighbors(problem, a, b)
}

fn is_about_neighbors(problem: Problem, a: Entry, b: Entry) -> Bool {
  problem == :same_neighbor(a, b) or problem == :same_neighbor(b, a)
}

// Whether any variety is worse off in any way, however much another has gained.
pub fn does_harm(before: Survey, after: Survey) -> Bool {
  before.tallies.any((entry, was) => is_worse(was, after.tally(entry)))
    or before.groups.split(before.tallies.keys()).any(group => after.groups.split(group).size > 1)
}

fn is_worse(was: Tally, now: Tally) -> Bool {
  now.wet.excess() > was.wet.excess()
    or now.edge.excess() > was.edge.excess()
    or now.unblocked_count() > was.unblocked_count()
    or now.distinct_blocks().size < was.distinct_blocks().size
    or now.constant_neighbors.any(neighbor => not was.constant_neighbors.has(neighbor))
}
