// Which varieties can be compared. Yields can only be set side by side within a block, so two
// varieties are comparable just when a chain of shared blocks links them.
import ./chains { Chain, are_linked, grows_in, is_chain, linked_pairs, share_a_block }
import ./plot { Entry, Plot, max_blocks, max_varieties }

// Each entry has the number of its group, which it shares with those that it's linked to.
pub type Groups { numbers: List<Int> } where numbers.size == max_varieties + 1

pub fn Groups.are_comparable(self, a: Entry, b: Entry) -> Bool { @numbers[a] == @numbers[b] }

// Two varieties are called comparable exactly when a chain of blocks in these plots links them.
pub spec fn Groups.are_of(self, plots: [Plot]) -> Bool {
  every a: Entry {
    every b: Entry { @are_comparable(a, b) == are_linked(plots, a, b) }
  }
}

pub fn find_groups(plots: [Plot]) -> Groups {
  claim result.are_of(plots)

  var numbers = List.filled_by(max_varieties + 1, entry => entry)
  var first_in_block = List<Entry?>.filled(max_blocks, none)
  prove every a in 0..numbers.size { are_linked(plots, a, a) } by {
    chains.linked_to_itself(plots, a)
  }

  for at, plot in plots {
    // No group has been merged without a chain.
    invariant numbers.size == max_varieties + 1 and groups_are_linked(plots, numbers)

    // Each block is stood for by a variety that does grow in it.
    invariant every block in 0..max_blocks {
      if first_in_block[block] is some(first) { grows_in(plots, first, block) }
    }

    // The plants seen so far in each block are all in one group.
    invariant every seen in plots[..at] {
      if seen.plant is some(plant) and seen.block is some(block) {
        first_in_block[block] is some(first) and numbers[first] == numbers[plant.entry]
      }
    }

    entry = plot.entry() else continue
    block = plot.block else continue
    first = first_in_block[block] else entry
    first_in_block[block] = first
    proof chains.linked_by_block(plots, first, entry, block)
    proof merging_keeps_links(plots, numbers, first, entry)

    (kept, dropped) = (numbers[first], numbers[entry])
    if kept != dropped {
      numbers = numbers.map(it => if it == dropped { kept } else { it })
    }
  }

  proof chains_stay_in_groups(plots, numbers)
  Groups { numbers }
}

// Sorts the entries into their groups, with the largest first.
pub fn Groups.split(self, entries: [Entry]) -> List<List<Entry>> {
  claim every entry in entries {
    any group in result { group.has(entry) }
  }

  claim every group in result {
    group.size > 0 and every entry: Entry {
      group.has(entry) == (entries.has(entry) and @are_comparable(entry, group[0]))
    }
  }

  claim every later in 0..result.size {
    every earlier in 0..later {
      result[earlier].size >= result[later].size
        and not @are_comparable(result[earlier][0], result[later][0])
    }
  }

  entries.group_by(entry => @numbers[entry]).values().sorted_by(group => -group.size)
}

// Whether any two of these entries that are comparable here are comparable in `later` too.
pub fn Groups.stay_whole_in(self, later: Groups, entries: [Entry]) -> Bool {
  claim result == every a in entries {
    every b in entries {
      if @are_comparable(a, b) { later.are_comparable(a, b) }
    }
  }

  groups = @split(entries)
  prove every group in groups {
    every entry in group { entries.has(entry) and @are_comparable(entry, group[0]) }
  }

  prove every a in entries {
    every b in entries {
      if @are_comparable(a, b) {
        any group in groups { group.has(a) and group.has(b) }
      }
    }
  }

  groups.all(group => group.all(entry => later.are_comparable(entry, group[0])))
}

pub fn pair_count(size: Int) -> Int { size * (size - 1) / 2 }

pub fn Groups.comparable_pairs(self, entries: [Entry]) -> Int {
  claim every plots: List<Plot> {
    if @are_of(plots) { result == linked_pairs(plots, entries) }
  }

  var pairs = 0, group_sizes = List.filled(max_varieties + 1, 0)
  for at, entry in entries {
    invariant every number, size in group_sizes {
      size == entries[..at].count(other => @numbers[other] == number)
    }

    // Each entry makes a pair with every earlier one in its group.
    invariant every plots: List<Plot> {
      if @are_of(plots) { pairs == linked_pairs(plots, entries[..at]) }
    }

    pairs += group_sizes[@numbers[entry]]
    group_sizes[@numbers[entry]] += 1
  }

  pairs
}

spec fn groups_are_linked(plots: [Plot], numbers: [Int]) -> Bool {
  every a in 0..numbers.size {
    every b in 0..numbers.size {
      if numbers[a] == numbers[b] { are_linked(plots, a, b) }
    }
  }
}

// A link between two varieties links all of one's group to all of the other's.
proof fn merging_keeps_links(plots: [Plot], numbers: [Int], one: Entry, other: Entry) {
  require numbers.size == max_varieties + 1 and groups_are_linked(plots, numbers)
  require are_linked(plots, one, other) and are_linked(plots, other, one)
  claim every a in 0..numbers.size {
    every b in 0..numbers.size {
      if numbers[a] == numbers[one] and numbers[b] == numbers[other] {
        are_linked(plots, a, b) and are_linked(plots, b, a)
      }
    }
  } by {
    // Go from `a` to `one`, over the link to `other`, and on to `b`.
    chains.chains_join(plots, a, one, other)
    chains.chains_join(plots, a, other, b)

    // Then come back the same way.
    chains.chains_join(plots, b, other, one)
    chains.chains_join(plots, b, one, a)
  }
}

// If no block has varieties from two groups, then no chain leaves its group.
proof fn chains_stay_in_groups(plots: [Plot], numbers: [Int]) {
  require numbers.size == max_varieties + 1
  require every a: Int {
    every b: Int {
      if share_a_block(plots, a, b) { numbers.get(a) == numbers.get(b) }
    }
  }

  claim every a: Entry {
    every b: Entry {
      if are_linked(plots, a, b) { numbers[a] == numbers[b] }
    }
  }

  prove every chain: Chain {
    entries = chain.entries
    if every i in 1..entries.size { share_a_block(plots, entries[i - 1], entries[i]) } {
      every i in 0..entries.size { numbers.get(entries[i]) == numbers.get(entries[0]) }
    }
  }
}
