import codec
import sha256
import ./example { example_trial }
import ./fresh_model { can_be_laid_out, is_fairly_shared, stays, usable_plots }
import ./samples {
  clumped_trial, diagonal, forty_pairs, large_trial, largest_field, problems, random_trial,
  rows_with_a_standard, rows_with_cascade_in, stocked, stocked_on, trial_of, with_drawn_standards,
  with_standards,
}
import ./sketch { sketch }
import ./swap_model { harmless_swaps }

fn laid_out(trial: Trial, draw: Draw) -> Trial {
  Trial { ..trial, field: lay_out(Clearing(trial), draw) }
}

fn round_standards(trial: Trial) -> Clearing {
  Clearing(trial, staying: :established_and_standards)
}

fn laid_round_standards(trial: Trial, draw: Draw) -> Trial {
  Trial { ..trial, field: lay_out(round_standards(trial), draw) }
}

fn block_counts(trial: Trial) -> List<Int> {
  Survey(trial).tallies.values().map(it => it.distinct_blocks().size)
}

fn plot_counts(trial: Trial) -> List<Int> { trial.entries().map(it => trial.field.plot_count(it)) }

fn plots_of(trial: Trial, entry: Entry) -> List<Int> {
  trial.field.indexes_where(plot => plot.entry() == entry)
}

test "forty varieties in pairs are all linked, in two blocks each, with no problem" {
  after = laid_out(forty_pairs(10), each(1..=20))
  expect Survey(after).comparable_pairs == 780 and problems(after) == []
  expect block_counts(after) == List.filled(40, 2)
}

test "the example is mended round its established plants, and block G's wet plots stay empty" {
  before = example_trial()
  after = laid_out(before, each(1..=20))
  expect Survey(after).comparable_pairs == 780 and problems(after) == []
  expect block_counts(after) == List.filled(40, 3) and plot_counts(after) == List.filled(40, 3)

  established = before.field.indexes_where(plot => plot.is_established())
  expect established.size == 9
  expect established.all(at => after.field.plots[at] == before.field.plots[at])
  expect not after.field.plots.any(it => it.block == 6 and it.ground == :wet and it.is_planted())
}

test "a standard is once in every block, and off the edge, though that crowds more seedlings" {
  set_time_limit(120s)
  after = laid_out(rows_with_a_standard(), each(1..=20))
  cascade = plots_of(after, 41)
  expect cascade.map(at => at / 9) == [0, 1, 2, 3, 4]
  expect cascade.map(at => after.field.is_edge(at)) == [true, false, false, false, true]
  expect Survey(after).comparable_pairs == 820
  expect problems(after).size == 22
  expect problems(after).all(it => it is :crowded(entry, :edge) and entry != 41)
}

test "when room runs out, each variety gets a plot, and the standard one in each block" {
  after = laid_out(with_standards(stocked(["A A A B B B"], [3, 3, 3, 5]), [4]), each(1..=20))
  expect plots_of(after, 4).map(at => at / 3) == [0, 1]
  expect plot_counts(after)[..3].sorted() == [1, 1, 2]
  expect Survey(after).comparable_pairs == 6
}

test "plots that would mix a block are passed over, even if a plant is left out" {
  after = laid_out(stocked(["A A ~A ~A ~A", "~B1! B B ~B #"], [2, 2, 2]), each(1..=20))
  expect after.field.indexes_where(plot => plot.is_planted()) == [2, 3, 4, 5, 8]
  expect plot_counts(after).sorted() == [1, 2, 2]
}

test "extra plots go, unless they're established, and no plant stays outside the blocks" {
  field = lay_out(Clearing(stocked(["A1! A1! A1 A 2"], [1, 1])), each(1..=20))
  expect field == sketch(["A1! A1! A2 A ."]) or field == sketch(["A1! A1! A A2 ."])
}

test "two hundred varieties are all linked in the largest field, with no problem" {
  set_time_limit(120s)
  after = laid_out(stocked_on(largest_field(), List.filled(200, 4)), 1)
  expect Survey(after).comparable_pairs == 19900 and problems(after) == []
  expect plot_counts(after) == List.filled(200, 4)
}

test "a standard with too few plants for every block gathers the others into its own" {
  field = Field { ..largest_field(), rows: 5, plots: largest_field().plots[..150] }
  after = laid_out(with_standards(stocked_on(field, List.filled(12, 3)), [1, 2]), each(1..=5))
  expect problems(after) == [] and block_counts(after) == List.filled(12, 3)
}

test "standards on a diagonal stay there, and the seedlings are linked round them" {
  set_time_limit(120s)
  after = laid_round_standards(rows_with_cascade_in(diagonal), each(1..=20))
  expect plots_of(after, 41) == diagonal and not after.field.plots.any(it => it.is_established())
  expect Survey(after).comparable_pairs == 820 and problems(after).size == 22
  expect problems(after).all(it => it is :crowded(entry, :edge) and entry != 41)
}

test "a standard's other plants go to the blocks that lack it" {
  set_time_limit(120s)
  after = laid_round_standards(rows_with_cascade_in([10, 34]), each(1..=20))
  cascade = plots_of(after, 41)
  expect cascade.map(at => at / 9) == [0, 1, 2, 3, 4] and cascade[1] == 10 and cascade[3] == 34
  expect Survey(after).comparable_pairs == 820 and problems(after).size == 22
}

test "a standard stays, even if moving it would ease a problem" {
  (trial, draw) = (with_standards(stocked(["A1 A1 A B B B"], [2, 2, 2]), [1]), each(1..=20))
  after = laid_round_standards(trial, draw)
  expect plots_of(after, 1) == [0, 1] and Survey(after).comparable_pairs == 3
  expect problems(after) == [:missing_standard(1)]

  moved = laid_out(trial, draw)
  expect plots_of(moved, 1).map(at => at / 3) == [0, 1] and problems(moved) == []
}

test "a plant that's left in place counts as one of its variety's plots when room runs out" {
  trial = with_standards(stocked(["A1 A1 A B1 B B"], [4, 2, 2]), [1])
  after = laid_round_standards(trial, each(1..=20))
  expect plots_of(after, 1) == [0, 1, 3] and plot_counts(after)[1..].sorted() == [1, 2]
}

test "a standard stays outside the blocks, or on wet ground, where no plant may mix its block" {
  trial = with_standards(stocked(["1 ~A1 A A2 B"], [2, 3]), [1])
  expect laid_round_standards(trial, each(1..=20)).field == sketch(["1 ~A1 A A B2"])
}

// The search leaves so little that a drawn field seldom gets this far.
test "the last swaps ease what they can, but never use a plot that's passed over" {
  dry = trial_of(["A1 A A", "A A A", "A A A"])
  expect finish(dry, Room(Clearing(dry).cleared.field).open) == sketch(["A A A", "A A1 A", "A A A"])

  damp = trial_of(["B1 B B", "A1! ~B B", "B B B"])
  expect plan_swaps(damp).map(step => step.swap.to) == [4]
  expect finish(damp, Room(Clearing(damp).cleared.field).open) == damp.field
}

// Each variety gets from 1 to 5 plants, so some have too many plots, and room may run out.
fn restocked(trial: Trial, seed: u32) -> Trial {
  var rng = random.new(seed), changed = with_drawn_standards(trial, seed)
  for variety in trial.varieties {
    changed.edit_variety(variety.entry, variety.name, rng.between(1, 5))
  }

  changed
}

fn drawn_trials(seed: u32) -> List<Trial> {
  trials = [
    clumped_trial(seed),
    restocked(clumped_trial(seed), seed),
    restocked(random_trial(seed), seed),
  ]
  trials.filter(trial => obstacle_to(Clearing(trial)) is none)
}

fn expect_the_rules_kept(trial: Trial, after: Trial, leaves_standards: Bool = false) {
  usable = usable_plots(trial, leaves_standards)
  for at, was in trial.field.plots {
    now = after.field.plots[at]
    expect now.ground == was.ground and now.block == was.block
    is_kept = stays(trial, was, leaves_standards)
    expect if is_kept { now == was } else { not now.is_established() }
    expect is_kept or not now.is_planted() or usable.has(at)
  }

  expect is_fairly_shared(trial, after.field, leaves_standards)
  left = problems(after)
  for problem in left {
    if problem is :mixed_block(_) { expect problems(Clearing(trial).cleared).has(problem) }
  }

  expect not harmless_swaps(after).any(outcome => {
    usable.has(outcome.swap.from)
      and usable.has(outcome.swap.to)
      and left.any(it => outcome.eases(it))
  })
}

test "a layout keeps the rules, and leaves no problem that a harmless swap would ease" (
  seed: u32,
  draw: Draw,
) {
  set_time_limit(120s)
  for trial in drawn_trials(seed) { expect_the_rules_kept(trial, laid_out(trial, draw)) }
}

// Restocking often gives a standard too many plots to be left in, so some of these aren't
// restocked.
fn trials_with_standards(seed: u32) -> List<Trial> {
  [clumped_trial(seed), random_trial(seed)].flat_map(trial => [
    with_drawn_standards(trial, seed),
    restocked(trial, seed),
  ])
}

test "it keeps them round standards, and is refused only when it has to be" (
  seed: u32,
  draw: Draw,
) {
  set_time_limit(120s)
  for trial in trials_with_standards(seed) {
    is_possible = obstacle_to(round_standards(trial)) is none
    expect is_possible == can_be_laid_out(trial, true)
    if is_possible {
      expect_the_rules_kept(trial, laid_round_standards(trial, draw), leaves_standards: true)
    }
  }
}

test "it keeps them on a field that's too large for a second start" {
  set_time_limit(120s)
  seed = u32(each(1..=2))
  var trial = with_drawn_standards(large_trial(seed, 16, 30, 0.99), seed)
  for at in 40..480 { trial.field.paint(at, :established(true)) }
  expect_the_rules_kept(trial, laid_out(trial, 1))
}

test "a draw gives the same layout wherever the plants are now" (seed: u32, draw: Draw) {
  set_time_limit(120s)
  var rng = random.new(seed)
  for trial in drawn_trials(seed).first_items(1) {
    var repainted = copy trial
    for at in 0..trial.field.plots.size {
      repainted.field.paint(
        at,
        :variety(if rng.chance(0.5) { rng.choice(trial.entries()) } else { none }),
      )
    }

    expect lay_out(Clearing(repainted), draw) == lay_out(Clearing(trial), draw)
  }
}

test "round standards, a draw gives the same layout wherever the other plants are" (
  seed: u32,
  draw: Draw,
) {
  set_time_limit(120s)
  var rng = random.new(seed)
  for trial in trials_with_standards(seed).filter(it => can_be_laid_out(it, true)).first_items(1) {
    others = trial.entries().filter(it => not trial.standards().has(it))
    var repainted = copy trial
    for at in trial.field.indexes_where(plot => not stays(trial, plot, true)) {
      repainted.field.paint(at, :variety(if rng.chance(0.5) { rng.choice(others) } else { none }))
    }

    expect laid_round_standards(repainted, draw) == laid_round_standards(trial, draw)
  }
}

test "each draw gives another layout" {
  expect Set.of(List.filled_by(20, i => lay_out(Clearing(forty_pairs(10)), i + 1))).size == 20
}

// A breeder may have noted a draw, to show later how her layout was chosen.
test "a change to the search doesn't go unnoticed, since it gives old draws new layouts" {
  expect lay_out(Clearing(forty_pairs(10)), 7).plots[..8].filter_map(it => it.entry())
    == [27, 26, 20, 22, 12, 1, 30, 31]
}

// This was recorded before standards could be left in place.
test "old draws keep their layouts, on trials that have standards on the map" {
  set_time_limit(120s)
  var trials: List<Trial> = [with_standards(example_trial(), [1, 6])]
  for seed in 1..=12 { trials.extend(drawn_trials(u32(seed))) }

  var plants = List<u8>()
  for i, trial in trials {
    for plot in lay_out(Clearing(trial), i + 1).plots { plants.push(u8(plot.entry() else 0)) }
  }

  expect trials.size == 35 and codec.hex(sha256.sha256(plants)[..8]) == "ff7d889d309d41f6"
}

test "old draws keep their layouts round standards" {
  set_time_limit(120s)
  var trials: List<Trial> = [with_standards(example_trial(), [1, 6])]
  for seed in 1..=12 { trials.extend(trials_with_standards(u32(seed))) }
  trials.retain(trial => can_be_laid_out(trial, true))

  var plants = List<u8>()
  for i, trial in trials {
    for plot in laid_round_standards(trial, i + 1).field.plots {
      plants.push(u8(plot.entry() else 0))
    }
  }

  expect trials.size == 27 and codec.hex(sha256.sha256(plants)[..8]) == "51eae54d281cfb66"
}
