import ./samples { random_trial, trial_of }
import ./sketch { sketch }

test "the shorter of two chains is chosen" {
  plots = sketch(["A1 A2 B2 B3 C3 C4 D1 D5 E5 E4"]).plots
  expect shortest_chain(plots, 1, 4) == [Link { from: 6, to: 7 }, Link { from: 8, to: 9 }]
  expect shortest_chain(plots, 4, 1) == [Link { from: 9, to: 8 }, Link { from: 7, to: 6 }]
}

test "a link from dry ground to wet is avoided, unless that makes the chain longer" {
  expect shortest_chain(sketch(["~A1 A2 B1 B2"]).plots, 1, 2) == [Link { from: 2, to: 3 }]
  expect shortest_chain(sketch(["~A1 A2 B1 B3 C3 C2"]).plots, 1, 2) == [Link { from: 0, to: 1 }]
}

test "plants in no block link nothing" {
  expect shortest_chain(sketch(["1 2"]).plots, 1, 2) is none
}

test "varieties share a block, or are linked through others, or are apart" {
  survey = Survey(trial_of(["A1 A2 B2 B3 C4"]))
  expect relation(survey, 1, 2) == :direct
  expect relation(survey, 1, 3) == :chained
  expect relation(survey, 1, 4) == :apart
}

test "a chain is found for just the pairs that are called comparable" (seed: u32) {
  trial = random_trial(seed)
  survey = Survey(trial)
  for a in trial.entries() {
    for b in trial.entries().filter(other => other != a) {
      expected: Relation = match shortest_chain(trial.field.plots, a, b) {
        some(links) => if links.size == 1 { :direct } else { :chained }
        none => :apart
      }

      expect relation(survey, a, b) == expected
    }
  }
}

// Each round adds the varieties that share a block with one that's already been reached.
fn blocks_away(plots: [Plot], start: Entry) -> Map<Entry, Int> {
  var reached = Map.of([start], it => (it, 0))
  for round in 1..=plots.size {
    blocks = plots
      .filter(it => it.plant is some(plant) and reached.has(plant.entry))
      .filter_map(it => it.block)
    for plot in plots {
      if plot.plant is some(plant) and plot.block is some(block) and blocks.has(block) {
        _ = reached.get_or_insert(plant.entry, round)
      }
    }
  }

  reached
}

test "no chain is shorter than the one that's shown" (seed: u32) {
  trial = random_trial(seed)
  for a in trial.entries() {
    fewest = blocks_away(trial.field.plots, a)
    for b in trial.entries() {
      expect shortest_chain(trial.field.plots, a, b)?.size == fewest.get(b)
    }
  }
}
