// The problems that a layout has, with the most serious first.
import ./chains
import ./fairness { is_always_beside, is_crowded, is_in_a_block, is_mixed }
import ./field { Field }
import ./plot { Block, Entry, max_blocks }
import ./reporting {
  are_real, is_cut_off, misses_no_crowding, misses_no_group, misses_no_neighbors,
  misses_no_standard, reports, reports_as_cut_off, reports_neighbors_of,
}
import ./survey { Hazard, Survey }
import ./trial { Trial }

pub type Problem =
  | unplanted(List<Entry>)
  // No chain links these varieties to the largest group.
  | cut_off(List<Entry>)
  // Some plants are in no block.
  | unblocked
  // The block has plants on wet ground and on dry, so its soil isn't similar after all.
  | mixed_block(Block)
  // Some blocks have plants, but none of this standard's.
  | missing_standard(Entry)
  | crowded(Entry, Hazard)
  | same_neighbor(entry: Entry, neighbor: Entry)
  // The variety has more plots than there are plants of it.
  | overplanted(Entry)

pub fn Problem.calls_for_swap(self) -> Bool {
  self is :cut_off(_) | :unblocked | :missing_standard(_) | :crowded(_, _) | :same_neighbor(_, _)
}

// `plots` are those that hold the plants concerned, or else the blocks that lack a standard.
pub data Finding { problem: Problem, plots: List<Int> }

pub fn find_problems(trial: Trial, survey: Survey) -> List<Finding> {
  spec field = survey.field
  claim if field == trial.field { are_real(result, field) }
  claim if field == trial.field { misses_no_group(result, field) }
  claim misses_no_crowding(result, field, :wet) and misses_no_crowding(result, field, :edge)
  claim misses_no_neighbors(result, field)
  claim misses_no_standard(result, field, survey.standards)

  unplanted(trial, survey)
    + cut_off(trial, survey)
    + unblocked(survey)
    + mixed_blocks(survey)
    + missing_standards(survey)
    + crowded(survey, :wet)
    + crowded(survey, :edge)
    + same_neighbors(survey)
    + overplanted(trial, survey)
}

fn unplanted(trial: Trial, survey: Survey) -> List<Finding> {
  entries = trial.entries().filter(entry => survey.tally(entry).plots.is_empty())
  if entries.is_empty() { [] } else { [Finding { problem: :unplanted(entries), plots: [] }] }
}

// A variety that's in no block at all is left to `unplanted` and `unblocked`, which say why.
fn cut_off(trial: Trial, survey: Survey) -> List<Finding> {
  spec field = survey.field
  claim if field == trial.field { are_real(result, field) and misses_no_group(result, field) }

  groups = groups_in_blocks(trial, survey)
  var found = List<Finding>()
  for next in 1..groups.size {
    invariant if field == trial.field { are_real(found, field) }
    invariant every done in 1..next {
      every entry in groups[done] { reports_as_cut_off(found, entry) }
    }

    plots = groups[next].flat_map(entry => survey.tally(entry).plots)
    found.push(Finding { problem: :cut_off(groups[next]), plots })
  }

  found
}

// The largest comes first.
fn groups_in_blocks(trial: Trial, survey: Survey) -> List<List<Entry>> {
  spec field = survey.field
  claim if field == trial.field {
    every i in 1..result.size { is_cut_off(field, result[i]) }
  }

  claim if field == trial.field {
    every entry: Entry {
      if is_in_a_block(field, entry) {
        any group in result { group.has(entry) }
      }
    }
  }

  claim every group in result {
    every a in group {
      every b in group { chains.are_linked(field.plots, a, b) }
    }
  }

  in_blocks = entries_in_blocks(trial, survey)
  groups = survey.groups.split(in_blocks)
  proof fairness.only_plants_in_blocks_link(field)

  // The largest group has a variety that's in a block, and in none of the other groups.
  prove if field == trial.field {
    every i in 1..groups.size {
      groups[0].has(groups[0][0])
        and is_in_a_block(field, groups[0][0])
        and not groups[i].has(groups[0][0])
        and is_cut_off(field, groups[i])
    }
  }

  groups
}

fn entries_in_blocks(trial: Trial, survey: Survey) -> List<Entry> {
  claim if survey.field == trial.field {
    every entry: Entry { result.has(entry) == is_in_a_block(survey.field, entry) }
  }

  entries = trial.entries()
  var found = List<Entry>()
  for done, entry in entries {
    invariant every it: Entry {
      found.has(it) == (entries[..done].has(it) and is_in_a_block(survey.field, it))
    }

    blocks = survey.tally(entry).blocks
    prove if blocks.size > 0 { chains.grows_in(survey.field.plots, entry, blocks[0]) }
    if not blocks.is_empty() { found.push(entry) }
  }

  found
}

fn unblocked(survey: Survey) -> List<Finding> {
  plots = survey.field.indexes_where(plot => plot.is_planted() and plot.block is none)
  if plots.is_empty() { [] } else { [Finding { problem: :unblocked, plots }] }
}

fn mixed_blocks(survey: Survey) -> List<Finding> {
  var found = List<Finding>()
  for block in 0..max_blocks {
    if not mixes_ground(survey.field, block) { continue }
    plots = survey.field.indexes_where(plot => plot.block == block and plot.is_planted())
    found.push(Finding { problem: :mixed_block(block), plots })
  }

  found
}

pub fn mixes_ground(field: Field, block: Block) -> Bool {
  claim result == is_mixed(field, block)

  field.plots.any(plot => plot.block == block and plot.is_planted() and plot.ground == :wet)
    and field.plots.any(plot => plot.block == block and plot.is_planted() and plot.ground == :dry)
}

fn missing_standards(survey: Survey) -> List<Finding> {
  claim are_real(result, survey.field)
  claim misses_no_standard(result, survey.field, survey.standards)

  var found = List<Finding>()
  for entry in survey.standards {
    lacking = survey.blocks_lacking(entry)
    if lacking.is_empty() { continue }
    plots = survey.field.indexes_where(plot => plot.block is some(block) and lacking.has(block))
    found.push(Finding { problem: :missing_standard(entry), plots })
  }

  found
}

fn crowded(survey: Survey, hazard: Hazard) -> List<Finding> {
  claim are_real(result, survey.field)
  claim misses_no_crowding(result, survey.field, hazard)

  var found = List<Finding>()
  for entry, tally in survey.tallies {
    invariant are_real(found, survey.field)
    invariant every it: Entry {
      if is_crowded(survey.field, it, hazard) {
        _rest.has(it) or reports(found, :crowded(it, hazard))
      }
    }

    if tally.exposure(hazard).excess() == 0 { continue }
    plots = tally.plots.filter(at => survey.is_exposed(at, hazard))
    found.push(Finding { problem: :crowded(entry, hazard), plots })
  }

  found
}

// Two varieties that are each always beside the other are one problem.
fn same_neighbors(survey: Survey) -> List<Finding> {
  claim are_real(result, survey.field)
  claim misses_no_neighbors(result, survey.field)

  var found = List<Finding>()
  for entry, _ in survey.tallies {
    invariant are_real(found, survey.field)
    invariant every it: Entry {
      _rest.has(it) or reports_neighbors_of(found, survey.field, it)
    }

    found.append(neighbors_of(survey, entry))
  }

  found
}

fn neighbors_of(survey: Survey, entry: Entry) -> List<Finding> {
  claim are_real(result, survey.field) and reports_neighbors_of(result, survey.field, entry)

  tally = survey.tally(entry)
  var found = List<Finding>()
  for done, neighbor in tally.constant_neighbors {
    invariant every it in tally.constant_neighbors[..done] {
      reports(found, :same_neighbor(entry, it))
        or (it < entry and is_always_beside(survey.field, it, entry))
    }

    other = survey.tally(neighbor)
    if neighbor < entry and other.constant_neighbors.has(entry) { continue }

    around = tally.plots.flat_map(at => survey.field.neighbors(at))
    plots = tally.plots + other.plots.filter(at => around.has(at))
    found.push(Finding { problem: :same_neighbor(entry, neighbor), plots })
  }

  found
}

fn overplanted(trial: Trial, survey: Survey) -> List<Finding> {
  trial.varieties.filter_map(variety => {
    plots = survey.tally(variety.entry).plots
    if plots.size <= variety.plants { return none }
    Finding { problem: :overplanted(variety.entry), plots }
  })
}
