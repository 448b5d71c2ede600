// Shows how two varieties are compared, by finding the plants that link them.
import ./chains { are_linked }
import ./plot { Block, Entry, Plot, max_varieties }
import ./survey { Survey }

pub type Relation = direct | chained | apart

pub fn relation(survey: Survey, a: Entry, b: Entry) -> Relation {
  claim (result != :apart) == are_linked(survey.field.plots, a, b)
  claim (result == :direct) == chains.share_a_block(survey.field.plots, a, b)

  prove every block: Block {
    if chains.grows_in(survey.field.plots, a, block)
        and chains.grows_in(survey.field.plots, b, block) {
      are_linked(survey.field.plots, a, b)
    }
  } by {
    chains.linked_by_block(survey.field.plots, a, b, block)
  }

  if not survey.groups.are_comparable(a, b) { return :apart }
  blocks = survey.tally(b).blocks
  if survey.tally(a).blocks.any(block => blocks.has(block)) { :direct } else { :chained }
}

// Two planted plots in the same block.
pub data Link { from: Int, to: Int }

spec fn is_link(plots: [Plot], link: Link) -> Bool {
  0 <= link.from < plots.size
    and 0 <= link.to < plots.size
    and plots[link.from].plant is not none
    and plots[link.to].plant is not none
    and plots[link.from].block is not none
    and plots[link.from].block == plots[link.to].block
}

// Each link starts with the variety that the one before it ended with.
spec fn leads(plots: [Plot], links: [Link], a: Entry, b: Entry) -> Bool {
  (every link in links { is_link(plots, link) })
    and (every i in 1..links.size {
      plots[links[i - 1].to].entry() == plots[links[i].from].entry()
    })
    and if links.is_empty() {
      a == b
    } else {
      plots[links[0].from].entry() == a and plots[links[links.size - 1].to].entry() == b
    }
}

// Among chains of one length, it prefers one that never sets wet ground against dry.
pub fn shortest_chain(plots: [Plot], a: Entry, b: Entry) -> List<Link>? {
  claim if result is some(links) { leads(plots, links, a, b) }

  // The Compare tab says "These can't be compared" when this is none.
  claim (result is not none) == are_linked(plots, a, b)

  shortest = try find_chain(plots, a, b, mixes_ground: true)
  unmixed = find_chain(plots, a, b, mixes_ground: false) else return shortest
  if unmixed.size == shortest.size { unmixed } else { shortest }
}

fn find_chain(plots: [Plot], a: Entry, b: Entry, mixes_ground: Bool) -> List<Link>? {
  claim if result is some(links) { leads(plots, links, a, b) and are_linked(plots, a, b) }
  claim if mixes_ground and are_linked(plots, a, b) { result is not none }

  next_links = links_toward(plots, b, mixes_ground)
  proof if mixes_ground { search_finds_every_chain(plots, next_links, a, b) }
  proof chains.linked_to_itself(plots, a)

  var chain = List<Link>(), reached: Entry = a
  while reached != b {
    invariant leads(plots, chain, a, reached) and are_linked(plots, a, reached)
    invariant if is_found(next_links, b, a) { is_found(next_links, b, reached) }

    link = try next_links[reached]
    proof link_extends_chain(plots, a, reached, link)
    chain.push(link)
    reached = try plots[link.to].entry()
  }

  chain
}

// Searches outward from the goal, and gives each entry the first link of its shortest way there.
fn links_toward(plots: [Plot], goal: Entry, mixes_ground: Bool) -> List<Link?> {
  claim start_at_their_entries(plots, result)
  claim end_at_found_entries(plots, result, goal)
  claim if mixes_ground { is_searched(plots, result, goal, []) }

  var links = List<Link?>.filled(max_varieties + 1, none)
  var waiting = Deque<Entry>()
  waiting.push_back(goal)
  while waiting.pop_front() is some(nearer) {
    invariant every it in waiting.items() { is_found(links, goal, it) }
    invariant if mixes_ground { is_searched(plots, links, goal, waiting.items()) }

    for to, known in plots {
      invariant is_found(links, goal, nearer)
        and every it in waiting.items() { is_found(links, goal, it) }

      // Only the plots of `nearer` that are still to come are left to search from.
      invariant if mixes_ground {
        every at, it in plots {
          (at >= to and it.entry() == nearer)
            or is_searched_from(it, plots, links, goal, waiting.items())
        }
      }

      if known.entry() != nearer or known.block is none { continue }
      for from, plot in plots {
        invariant links.size == max_varieties + 1
          and start_at_their_entries(plots, links)
          and end_at_found_entries(plots, links, goal)
        invariant if mixes_ground {
          every at, it in plots {
            (at >= to and it.entry() == nearer)
              or is_searched_from(it, plots, links, goal, waiting.items())
          }
        }

        invariant if mixes_ground { is_block_found(plots[..from], links, goal, known.block) }

        entry = plot.entry() else continue
        if plot.block != known.block or entry == goal or links[entry] is not none { continue }
        if plot.ground != known.ground and not mixes_ground { continue }
        links[entry] = Link { from, to }
        waiting.push_back(entry)
      }
    }
  }

  links
}

spec fn start_at_their_entries(plots: [Plot], links: [Link?]) -> Bool {
  every entry, found in links {
    if found is some(link) { is_link(plots, link) and plots[link.from].entry() == entry }
  }
}

spec fn is_found(links: [Link?], goal: Entry, entry: Int) -> Bool {
  entry == goal or (0 <= entry < links.size and links[entry] is not none)
}

spec fn end_at_found_entries(plots: [Plot], links: [Link?], goal: Entry) -> Bool {
  every found in links {
    if found is some(link) {
      plots.get(link.to) is some(plot)
        and plot.plant is some(plant)
        and is_found(links, goal, plant.entry)
    }
  }
}

// Every variety that shares a block with a found one is found too, unless that one is still
// waiting.
spec fn is_searched(plots: [Plot], links: [Link?], goal: Entry, waiting: [Entry]) -> Bool {
  every plot in plots { is_searched_from(plot, plots, links, goal, waiting) }
}

spec fn is_searched_from(
  plot: Plot,
  plots: [Plot],
  links: [Link?],
  goal: Entry,
  waiting: [Entry],
) -> Bool {
  if plot.plant is some(plant) and plot.block is not none and is_found(links, goal, plant.entry) {
    waiting.has(plant.entry) or is_block_found(plots, links, goal, plot.block)
  }
}

spec fn is_block_found(plots: [Plot], links: [Link?], goal: Entry, block: Block?) -> Bool {
  every plot in plots {
    if plot.block == block and plot.plant is some(plant) { is_found(links, goal, plant.entry) }
  }
}

proof fn link_extends_chain(plots: [Plot], start: Entry, reached: Entry, link: Link) {
  require are_linked(plots, start, reached)
  require is_link(plots, link) and plots[link.from].entry() == reached
  claim plots[link.to].plant is some(plant) and are_linked(plots, start, plant.entry)

  if plots[link.to].plant is some(next) and plots[link.to].block is some(block) {
    chains.linked_by_block(plots, reached, next.entry, block)
    chains.chains_join(plots, start, reached, next.entry)
  }
}

// Going back along a chain from the goal, each variety is found because the next one is.
proof fn search_finds_every_chain(plots: [Plot], links: [Link?], start: Entry, goal: Entry) {
  require is_searched(plots, links, goal, [])
  claim if are_linked(plots, start, goal) { is_found(links, goal, start) }

  prove every chain: chains.Chain {
    entries = chain.entries
    if every i in 1..entries.size { chains.share_a_block(plots, entries[i - 1], entries[i]) } {
      every i in 0..entries.size {
        is_found(links, goal, entries[i]) == is_found(links, goal, entries[0])
      }
    }
  }
}
