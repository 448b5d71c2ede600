import random
import ./example { example_trial }
import ./reach { reach_without_worker }
import ./samples {
  clumped_trial, established_example, forty_pairs, large_trial, problems, random_trial,
  side_by_side_trial, trial_of, trial_on, with_drawn_standards, with_standards,
}
import ./swap_model { dig, harmless_swaps, judge }

fn suggestions_for(problem: Problem, lines: [Str], standards: [Entry] = []) -> List<Suggestion> {
  trial = with_standards(trial_of(lines), standards)
  survey = Survey(trial)
  findings = find_problems(trial, survey)
  finding =
    findings.first_where(it => it.problem == problem) else panic("that isn't a problem here")
  suggest(trial, survey, finding, 9)
}

fn moves(suggestions: [Suggestion]) -> List<(Int, Int)> {
  suggestions.map(it => (it.swap.from, it.swap.to))
}

test "one swap links two groups, and leaves established plants alone" {
  found = suggestions_for(:cut_off([3, 4]), ["A1! A2! A1 # B4 B3! B4!"])
  expect moves(found) == [(4, 2)]
  expect found[0].gains == [:links(4), :parted(1, 2), :parted(4, 3)]
}

test "a plant from outside may link a group, by moving to an empty plot in its block" {
  found = suggestions_for(:cut_off([3, 4]), ["A1 A2 A1 A2 A", "B3! B4! B B3! B4!"])
  expect moves(found) == [(0, 7)]
  expect found[0].gains.has(:links(4))
}

test "all 98 swaps that link the example's established group are found" {
  trial = established_example()
  survey = Survey(trial)
  found = suggest(trial, survey, find_problems(trial, survey)[0], every_swap)
  expect found.size == 98 and found.all(it => it.gains.has(:links(231)))
}

test "a link isn't suggested if it would put two varieties always side by side" {
  expect suggestions_for(:cut_off([3, 4]), ["A1! A1 A2! # B3! B4 B4!"]).is_empty()
}

test "there's no suggestion for a group whose blocks are full of established plants" {
  expect suggestions_for(:cut_off([3, 4]), ["A1 A1 A2 # B3! B4! B4!"]).is_empty()
}

test "varieties that have one plant each can't link two blocks" {
  expect suggestions_for(:cut_off([3, 4]), ["A1 A2 B3 B4"]).is_empty()
}

test "a plant may move to an empty plot, but not out of the blocks" {
  found = suggestions_for(:crowded(1, :edge), ["A1 . . .", ". . A .", ". . . ."])
  expect moves(found) == [(0, 6)]
  expect found[0].gains == [:less_crowded(1, :edge)]
}

test "a problem isn't just handed to another variety" {
  expect moves(suggestions_for(:crowded(1, :wet), ["~A1 . A2 . A3 . A3!"])) == [(0, 4)]
}

test "a variety isn't left in fewer blocks" {
  expect moves(suggestions_for(:crowded(1, :wet), ["~A1 ~B1! C1! C D ."])) == [(0, 4)]
}

test "constant neighbors are parted" {
  found = suggestions_for(:same_neighbor(1, 2), ["A1! A2! # A A1! A2 A"])
  expect found == [Suggestion { swap: Swap { from: 5, to: 6 }, gains: [:parted(1, 2)] }]
}

test "a swap that frees just one neighbor isn't offered if another frees both" {
  lines: List<Str> = ["A1 A2 A1", "A A A2"]
  found = suggestions_for(:same_neighbor(1, 2), lines)
  expect moves(found).has((1, 2)) and not moves(found).has((0, 3))
  for suggestion in found {
    after = trial_on(after_swaps(trial_of(lines).field, [suggestion.swap]))
    expect find_problems(after, Survey(after)).is_empty()
  }
}

test "a swap between two constant neighbors isn't offered from both ends" {
  expect moves(suggestions_for(:same_neighbor(1, 2), ["A1! A2 A1 A2!"])) == [(1, 2)]
}

test "a plant outside the blocks is brought in" {
  expect suggestions_for(:unblocked, ["1 A A2"])[0].gains == [:links(1), :into_block(1)]
}

test "a standard's problem is also eased by emptying a block that lacks it" {
  found = suggestions_for(:missing_standard(1), ["A1! A B2 C"], standards: [1])
  expect moves(found) == [(2, 1)] and found[0].gains == [:links(1), :less_missing(1)]
}

test "a standard that isn't on the map holds no swap back" {
  var trial = trial_of(["A1! A2 A2", "A B A", "A A A"])
  trial.add_variety("Cascade", 3)
  expect plan_swaps(with_standards(trial, [3])).map(it => it.swap.to) == [4]
}

test "no step of a plan loses a comparison, mixes a block, or gives a variety a new problem" (
  seed: u32,
) {
  var trial = random_trial(seed)
  for step in plan_swaps(trial) {
    before = Survey(trial)
    old_problems = find_problems(trial, before).map(it => it.problem)
    expect trial.field.allows(step.swap)
    trial.field.swap(step.swap)
    after = Survey(trial)

    for a in trial.entries() {
      for b in trial.entries() {
        expect after.groups.are_comparable(a, b) or not before.groups.are_comparable(a, b)
      }
    }

    for finding in find_problems(trial, after) {
      if finding.problem is :crowded(_, _) | :mixed_block(_) {
        expect old_problems.has(finding.problem)
      }

      if finding.problem is :same_neighbor(a, b) {
        expect before.tally(a).constant_neighbors.has(b)
      }
    }
  }

  expect plan_swaps(trial).is_empty()
}

// More than any field here has.
const every_swap = 9999

fn in_order(swap: Swap) -> (Int, Int) { (min(swap.from, swap.to), max(swap.from, swap.to)) }

fn expect_just_the_helpful_swaps(trial: Trial) {
  survey = Survey(trial)
  harmless = harmless_swaps(trial)
  for finding in find_problems(trial, survey) {
    var wanted = harmless.filter(it => it.eases(finding.problem))
    if finding.problem is :same_neighbor(a, b) and wanted.any(it => it.parts(a, b)) {
      wanted.retain(it => it.parts(a, b))
    }

    found = suggest(trial, survey, finding, every_swap)
    expect found.map(it => in_order(it.swap)).sorted() == wanted.map(it => in_order(it.swap))

    // A plan asks for one swap, and the page for two.
    for most in 1..=2 {
      expect suggest(trial, survey, finding, most) == found.first_items(most)
    }
  }
}

test "a problem is offered just the harmless swaps that ease it, each once" (seed: u32) {
  set_time_limit(120s)
  expect_just_the_helpful_swaps(random_trial(seed))
  expect_just_the_helpful_swaps(clumped_trial(seed))
}

test "with standards too, a problem is offered just the harmless swaps that ease it" (seed: u32) {
  set_time_limit(120s)
  for trial in [random_trial(seed), clumped_trial(seed), thinned(random_trial(seed))] {
    marked = with_drawn_standards(trial, seed)
    expect_just_the_helpful_swaps(marked)
    expect_true_gains(marked)
    expect left_by_plan(marked) == []
  }
}

// Leaves a third of the plants, so that a swap is likely to start a block or to empty one.
fn thinned(trial: Trial) -> Trial {
  var field = trial.field
  for at in 0..field.plots.size {
    if at % 3 != 0 { field.paint(at, :variety(none)) }
  }

  trial_on(field)
}

test "no helpful swap is missed on a thinly planted field, where most plants may move" {
  set_time_limit(120s)
  (seed, rows, columns) = each((1, 14, 15), (2, 10, 21), (3, 30, 7))
  trial = large_trial(u32(seed), rows, columns, 0.15)
  expect trial.field.plots.count(it => it.ground != :unusable) == 200
  expect_just_the_helpful_swaps(trial)
}

// Establishes all but 50 plants, so that the model has time to try every swap. Up to half of those
// are picked from the plants that have a problem.
fn mostly_established(trial: Trial, seed: u32) -> Trial {
  var rng = random.new(seed), field = trial.field
  var troubled = find_problems(trial, Survey(trial)).flat_map(it => it.plots)
  var planted = field.indexes_where(it => it.is_planted())
  rng.shuffle(edit troubled)
  rng.shuffle(edit planted)
  free = troubled.first_items(25) + planted.first_items(25)
  for at in planted { field.paint(at, :established(not free.has(at))) }
  trial_on(field)
}

test "no helpful swap is missed on a larger field, up to 30 by 30" {
  set_time_limit(120s)
  seed = u32(each(1..=3))
  (rows, columns) = each((15, 15), (8, 30), (30, 14), (30, 30))
  trial = mostly_established(large_trial(seed, rows, columns, 0.99), seed)
  expect_just_the_helpful_swaps(trial)
  expect left_by_plan(trial) == []
}

test "no helpful swap is missed on a larger field that has standards" {
  set_time_limit(120s)
  seed = u32(each(1..=3))
  trial = with_drawn_standards(mostly_established(large_trial(seed, 15, 15, 0.99), seed), seed)
  expect_just_the_helpful_swaps(trial)
  expect left_by_plan(trial) == []
}

test "no helpful swap is missed on a larger field whose groups are all cut off" {
  set_time_limit(120s)
  (rows, columns, block_width) = each((14, 16, 4), (20, 20, 4), (12, 30, 6))
  trial = mostly_established(side_by_side_trial(rows, columns, block_width), u32(each(1..=3)))
  expect_just_the_helpful_swaps(trial)
  expect left_by_plan(trial) == []
}

fn expect_true_gains(trial: Trial) {
  survey = Survey(trial)
  outcomes = Map.of(harmless_swaps(trial), it => (in_order(it.swap), it))
  for finding in find_problems(trial, survey) {
    for suggestion in suggest(trial, survey, finding, every_swap) {
      outcome = outcomes[in_order(suggestion.swap)]
      expect suggestion.gains.filter(gain => not outcome.bears_out(gain)) == []
    }
  }
}

test "all that a swap says is true once it's made" (seed: u32) {
  set_time_limit(120s)
  expect_true_gains(random_trial(seed))
  expect_true_gains(clumped_trial(seed))
}

// The harmless swaps that would still ease a problem, once the whole plan has been made.
fn left_by_plan(trial: Trial) -> List<Swap> {
  planned = Trial { ..trial, field: after_swaps(trial.field, plan_swaps(trial).map(it => it.swap)) }
  findings = find_problems(planned, Survey(planned))
  harmless_swaps(planned)
    .filter(outcome => findings.any(it => outcome.eases(it.problem)))
    .map(outcome => outcome.swap)
}

test "a plan ends only when no harmless swap eases a problem" (seed: u32) {
  set_time_limit(120s)
  expect left_by_plan(random_trial(seed)) == []
  expect left_by_plan(clumped_trial(seed)) == []
}

test "the plan for forty varieties that are planted in pairs leaves nothing to ease" {
  set_time_limit(120s)
  expect left_by_plan(forty_pairs(each(10, 26))).size == 0
}

test "each of 49 cut-off groups gets a suggestion, on a field of 400 plots" {
  set_time_limit(120s)
  trial = side_by_side_trial(20, 20, 4)
  survey = Survey(trial)
  groups = find_problems(trial, survey).filter(it => it.problem is :cut_off(_))
  expect groups.size == 49
  for finding in groups {
    expect suggest(trial, survey, finding, 1) is [only]
      and judge(trial, only.swap)?.eases(finding.problem) == true
  }
}

// The first harmless swap here comes after a hundred likelier ones. Bare ground adds no others.
test "the full search goes on past the hundred likeliest swaps" {
  trial = forty_pairs(25)
  survey = Survey(trial)
  finding = find_problems(trial, survey)[0]
  expect suggest(trial, survey, finding, 1) is [only]
    and not likely_swaps(survey, finding, :full)[..100].has(only.swap)
}

test "past 200 usable plots, each swap that's offered is helpful, and is there once" (seed: u32) {
  set_time_limit(120s)
  trial = large_trial(seed, 15, 15 + Int(seed % 3), 0.3 + F64(seed % 7) / 10.0)
  survey = Survey(trial)
  findings = find_problems(trial, survey).filter(it => it.problem.calls_for_swap())
  finding = findings[Int(seed) % findings.size]
  found = suggest(trial, survey, finding, 6, reach: each(Reach.all))

  expect reach_without_worker(trial.field) == :short
  expect Set.of(found.map(it => in_order(it.swap))).size == found.size
  for suggestion in found {
    expect judge(trial, suggestion.swap) is some(outcome)
      and outcome.eases(finding.problem)
      and suggestion.gains.all(gain => outcome.bears_out(gain))
  }
}

test "past 200 usable plots, each step of a plan eases a problem that's still there" {
  set_time_limit(120s)
  (rows, columns, fullness) = each((15, 15, 1.0), (30, 8, 0.8), (10, 30, 0.5), (30, 30, 0.3))
  var trial = large_trial(1, rows, columns, fullness)
  reach = each(Reach.all)
  steps = plan_swaps(trial, reach: reach)
  for step in steps {
    findings = find_problems(trial, Survey(trial))
    expect judge(trial, step.swap) is some(outcome)
      and findings.any(it => outcome.eases(it.problem))
      and step.gains.all(gain => outcome.bears_out(gain))

    trial.field = dig(trial.field, step.swap) else panic("it was judged to be allowed")
  }

  expect steps.size > 10 and plan_swaps(trial, reach: reach).is_empty()
}

// Nothing promises this of every field, but a search that tried the wrong swaps would fail here.
test "the shorter search still mends the example, if it's in the corner of the largest field" {
  var trial = example_trial()
  trial.reshape("Large", 30, 30)
  trial.field = after_swaps(trial.field, plan_swaps(trial, reach: :short).map(it => it.swap))
  expect problems(trial) == [:mixed_block(6)]
}

test "the shorter search reaches the one dry plot, at the far end of the largest field" {
  var field = Field(30, 30)
  for at in 0..900 { field.paint(at, :block(0)) }
  for at in 0..899 { field.paint(at, :ground(:wet)) }
  field.paint(0, :variety(1))
  trial = trial_on(field)
  survey = Survey(trial)
  finding = find_problems(trial, survey)[0]
  expect moves(suggest(trial, survey, finding, 2, reach: :short)) == [(0, 899)]
}

test "the shorter search isn't used up by swaps that would mix a block" {
  var field = Field(30, 30)
  for at in 0..900 { field.paint(at, :block(0)) }
  for at in 30..868 { field.paint(at, :ground(:wet)) }
  for at in 0..2 { field.paint(at, :variety(1)) }
  trial = trial_on(field)
  survey = Survey(trial)
  finding = find_problems(trial, survey)[0]
  expect moves(suggest(trial, survey, finding, 2, reach: :short)) == [(1, 868), (0, 868)]
}
