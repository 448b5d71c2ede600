// Shows how two varieties are compared, by finding the plants that link them.
import ./chains { are_linked }
import ./plot { Entry, Plot, max_varieties }
import ./survey { Survey }

pub type Relation = direct | chained | apart

pub fn relation(survey: Survey, a: Entry, b: Entry) -> Relation {
  claim (result != :apart) == are_linked(survey.field.plots, a, b)

  if not survey.groups.are_comparable(a, b) { return :apart }
  blocks = survey.tally(b).blocks
  if survey.tally(a).blocks.any(block => blocks.has(block)) { :direct } else { :chained }
}

// Two planted plots in the same block.
pub data Link { from: Int, to: Int }

spec fn is_link(plots: [Plot], link: Link) -> Bool {
  0 <= link.from < plots.size
    and 0 <= link.to < plots.size
    and plots[link.from].plant is not none
    and plots[link.to].plant is not none
    and plots[link.from].block is not none
    and plots[link.from].block == plots[link.to].block
}

// Each link starts with the variety that the one before it ended with.
spec fn leads(plots: [Plot], links: [Link], a: Entry, b: Entry) -> Bool {
  (every link in links { is_link(plots, link) })
    and (every i in 1..links.size {
      plots[links[i - 1].to].entry() == plots[links[i].from].entry()
    })
    and if links.is_empty() {
      a == b
    } else {
      plots[links[0].from].entry() == a and plots[links[links.size - 1].to].entry() == b
    }
}

// Among chains of one length, it prefers one that never sets wet ground against dry.
pub fn shortest_chain(plots: [Plot], a: Entry, b: Entry) -> List<Link>? {
  claim if result is some(links) { leads(plots, links, a, b) }

  shortest = try find_chain(plots, a, b, mixes_ground: true)
  unmixed = find_chain(plots, a, b, mixes_ground: false) else return shortest
  if unmixed.size == shortest.size { unmixed } else { shortest }
}

fn find_chain(plots: [Plot], a: Entry, b: Entry, mixes_ground: Bool) -> List<Link>? {
  claim if result is some(links) { leads(plots, links, a, b) }

  next_links = links_toward(plots, b, mixes_ground)
  var chain = List<Link>(), reached: Entry = a
  while reached != b {
    invariant leads(plots, chain, a, reached)

    link = try next_links[reached]
    chain.push(link)
    reached = try plots[link.to].entry()
  }

  chain
}

// Searches outward from the goal, and gives each entry the first link of its shortest way there.
fn links_toward(plots: [Plot], goal: Entry, mixes_ground: Bool) -> List<Link?> {
  claim start_at_their_entries(plots, result)

  var links = List<Link?>.filled(max_varieties + 1, none)
  var waiting = Deque<Entry>()
  waiting.push_back(goal)
  while waiting.pop_front() is some(nearer) {
    for to, known in plots {
      if known.entry() != nearer or known.block is none { continue }
      for from, plot in plots {
        entry = plot.entry() else continue
        if plot.block != known.block or entry == goal or links[entry] is not none { continue }
        if plot.ground != known.ground and not mixes_ground { continue }
        links[entry] = Link { from, to }
        waiting.push_back(entry)
      }
    }
  }

  links
}

spec fn start_at_their_entries(plots: [Plot], links: [Link?]) -> Bool {
  every entry, found in links {
    if found is some(link) { is_link(plots, link) and plots[link.from].entry() == entry }
  }
}
