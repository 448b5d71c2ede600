// The problems that a layout has, with the most serious first.
import ./plot { Block, Entry, max_blocks }
import ./survey { Hazard, Survey }
import ./trial { Trial }

pub type Problem =
  | unplanted(List<Entry>)
  // No chain links these varieties to the largest group.
  | cut_off(List<Entry>)
  // Some plants are in no block.
  | unblocked
  // The block has plants on wet ground and on dry, so its soil isn't similar after all.
  | mixed_block(Block)
  | crowded(Entry, Hazard)
  | same_neighbor(entry: Entry, neighbor: Entry)
  // The variety has more plots than there are plants of it.
  | overplanted(Entry)

pub fn Problem.calls_for_swap(self) -> Bool {
  self is :cut_off(_) | :unblocked | :crowded(_, _) | :same_neighbor(_, _)
}

// `plots` are those that hold the plants concerned.
pub data Finding { problem: Problem, plots: List<Int> }

pub fn find_problems(trial: Trial, survey: Survey) -> List<Finding> {
  unplanted(trial, survey)
    + cut_off(trial, survey)
    + unblocked(survey)
    + mixed_blocks(survey)
    + crowded(survey, :wet)
    + crowded(survey, :edge)
    + same_neighbors(survey)
    + overplanted(trial, survey)
}

fn unplanted(trial: Trial, survey: Survey) -> List<Finding> {
  entries = trial.entries().filter(entry => survey.tally(entry).plots.is_empty())
  if entries.is_empty() { [] } else { [Finding { problem: :unplanted(entries), plots: [] }] }
}

// A variety that's in no block at all is left to `unplanted` and `unblocked`, which say why.
fn cut_off(trial: Trial, survey: Survey) -> List<Finding> {
  in_blocks = trial.entries().filter(entry => not survey.tally(entry).blocks.is_empty())
  groups = survey.groups.split(in_blocks)
  if groups.is_empty() { return [] }

  groups[1..].map(group => Finding {
    problem: :cut_off(group),
    plots: group.flat_map(entry => survey.tally(entry).plots),
  })
}

fn unblocked(survey: Survey) -> List<Finding> {
  plots = survey.field.indexes_where(plot => plot.is_planted() and plot.block is none)
  if plots.is_empty() { [] } else { [Finding { problem: :unblocked, plots }] }
}

fn mixed_blocks(survey: Survey) -> List<Finding> {
  var found = List<Finding>()
  for block in 0..max_blocks {
    plots = survey.field.indexes_where(plot => plot.block == block and plot.is_planted())
    wet = plots.count(at => survey.is_exposed(at, :wet))
    if 0 < wet < plots.size { found.push(Finding { problem: :mixed_block(block), plots }) }
  }

  found
}

fn crowded(survey: Survey, hazard: Hazard) -> List<Finding> {
  var found = List<Finding>()
  for entry, tally in survey.tallies {
    if tally.exposure(hazard).excess() == 0 { continue }
    plots = tally.plots.filter(at => survey.is_exposed(at, hazard))
    found.push(Finding { problem: :crowded(entry, hazard), plots })
  }

  found
}

// Two varieties that are each always beside the other are one problem.
fn same_neighbors(survey: Survey) -> List<Finding> {
  var found = List<Finding>()
  for entry, tally in survey.tallies {
    for neighbor in tally.constant_neighbors {
      other = survey.tally(neighbor)
      if neighbor < entry and other.constant_neighbors.has(entry) { continue }

      around = tally.plots.flat_map(at => survey.field.neighbors(at))
      plots = tally.plots + other.plots.filter(at => around.has(at))
      found.push(Finding { problem: :same_neighbor(entry, neighbor), plots })
    }
  }

  found
}

fn overplanted(trial: Trial, survey: Survey) -> List<Finding> {
  trial.varieties.filter_map(variety => {
    plots = survey.tally(variety.entry).plots
    if plots.size <= variety.plants { return none }
    Finding { problem: :overplanted(variety.entry), plots }
  })
}
