// What it means for a chain of shared blocks to link two varieties. Nothing here runs. It's the
// definition that linking.stet is proved against.
import ./plot { Block, Entry, Plot }

pub spec fn grows_in(plots: [Plot], entry: Int, block: Block) -> Bool {
  any plot in plots {
    plot.plant is some(plant) and plant.entry == entry and plot.block == block
  }
}

pub spec fn share_a_block(plots: [Plot], a: Int, b: Int) -> Bool {
  any block: Block { grows_in(plots, a, block) and grows_in(plots, b, block) }
}

pub spec data Chain { entries: [Int] }

// The entries lead from `a` to `b`, and each shares a block with the one before.
pub spec fn is_chain(plots: [Plot], entries: [Int], a: Int, b: Int) -> Bool {
  entries.size > 0
    and entries[0] == a
    and entries[entries.size - 1] == b
    and every i in 1..entries.size { share_a_block(plots, entries[i - 1], entries[i]) }
}

pub spec fn links(plots: [Plot], chain: Chain, a: Int, b: Int) -> Bool {
  is_chain(plots, chain.entries, a, b)
}

pub spec fn are_linked(plots: [Plot], a: Int, b: Int) -> Bool {
  any chain: Chain { links(plots, chain, a, b) }
}

// How many pairs of these entries are linked. Each is paired with those that are listed before it.
pub spec fn linked_pairs(plots: [Plot], entries: [Entry]) -> Int {
  claim 0 <= result * 2 <= entries.size * (entries.size - 1)

  last = entries.last() else return 0
  earlier = entries[..entries.size - 1]
  linked_pairs(plots, earlier) + earlier.count(other => are_linked(plots, other, last))
}

pub spec fn are_all_linked(plots: [Plot], entries: [Entry]) -> Bool {
  every later in 0..entries.size {
    every earlier in 0..later { are_linked(plots, entries[earlier], entries[later]) }
  }
}

pub proof fn full_count_links_all(plots: [Plot], entries: [Entry]) {
  claim (linked_pairs(plots, entries) * 2 == entries.size * (entries.size - 1))
    == are_all_linked(plots, entries)

  if entries.size > 0 { full_count_links_all(plots, entries[..entries.size - 1]) }
}

pub proof fn linked_to_itself(plots: [Plot], a: Int) {
  claim are_linked(plots, a, a)

  prove links(plots, Chain { entries: [a] }, a, a)
}

pub proof fn linked_by_block(plots: [Plot], a: Int, b: Int, block: Block) {
  require grows_in(plots, a, block) and grows_in(plots, b, block)
  claim are_linked(plots, a, b) and are_linked(plots, b, a)

  prove links(plots, Chain { entries: [a, b] }, a, b)
  prove links(plots, Chain { entries: [b, a] }, b, a)
}

pub proof fn chains_join(plots: [Plot], a: Int, b: Int, c: Int) {
  require are_linked(plots, a, b) and are_linked(plots, b, c)
  claim are_linked(plots, a, c)

  prove every first: Chain {
    every second: Chain {
      if links(plots, first, a, b) and links(plots, second, b, c) {
        links(plots, Chain { entries: first.entries + second.entries[1..] }, a, c)
      }
    }
  }
}
