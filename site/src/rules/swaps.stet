// Suggests swaps. Each one eases a problem, and leaves no variety or block worse off.
import ./candidates { likely_swaps }
import ./chains { linked_pairs }
import ./effects { Gain, does_harm, gains_between }
import ./fairness { is_harmless }
import ./field { Field, Swap, keeps_counts, keeps_established, keeps_ground }
import ./findings { Finding, Problem, find_problems }
import ./plot { Entry }
import ./reach { Reach }
import ./screening { is_ruled_out }
import ./survey { Survey }
import ./trial { Trial }

pub data Suggestion { swap: Swap, gains: List<Gain> }

// The swap is allowed on this field, it does no harm, and all that it says is true.
spec fn Suggestion.is_sound(self, field: Field, entries: [Entry], standards: [Entry]) -> Bool {
  opaque
  after = field.traded(@swap)
  new_pairs = linked_pairs(after.plots, entries) - linked_pairs(field.plots, entries)
  field.allows(@swap)
    and is_harmless(field, after, standards)
    and @gains.size > 0
    and (every gain in @gains { gain.is_true(field, after, new_pairs) })
}

// Up to `most` different ways to ease one problem. Swaps that free just one of two neighbors are
// given only if none is found that frees both.
pub fn suggest(
  trial: Trial,
  survey: Survey,
  finding: Finding,
  most: Size,
  reach: Reach = :full,
  off_limits: Set<Int> = Set(),
) -> List<Suggestion> {
  proved require survey.is_of(trial)
  claim every suggestion in result { trial.field.allows(suggestion.swap) }
  claim every suggestion in result {
    suggestion.is_sound(trial.field, trial.entries(), trial.standards())
  }

  claim every suggestion in result { avoids(suggestion.swap, off_limits) }

  // Nobody is told to dig up an established plant, even if they make the swap with a spade.
  claim every suggestion in result {
    every at in [suggestion.swap.from, suggestion.swap.to] {
      if trial.field.plots[at].plant is some(plant) { not plant.is_established }
    }
  }

  var found = List<Suggestion>(), halfway = List<Suggestion>()
  for swap in likely_swaps(survey, finding, reach) {
    invariant every it in found { it.is_sound(trial.field, trial.entries(), trial.standards()) }
    invariant every it in halfway { it.is_sound(trial.field, trial.entries(), trial.standards()) }

    if found.size == most { break }
    if not trial.field.allows(swap) or not avoids(swap, off_limits) { continue }
    must_free_both = not found.is_empty() or halfway.size >= most
    if is_ruled_out(survey, finding.problem, swap, must_free_both) { continue }
    suggestion = suggestion_if_helpful(trial, survey, finding.problem, swap) else continue
    if suggestion.gains.any(gain => gain.half_mends(finding.problem)) {
      halfway.push(suggestion)
    } else {
      found.push(suggestion)
    }
  }

  if found.is_empty() { halfway.first_items(most) } else { found }
}

fn avoids(swap: Swap, plots: Set<Int>) -> Bool {
  not plots.has(swap.from) and not plots.has(swap.to)
}

// It's none if the swap does any harm, or doesn't ease the problem.
fn suggestion_if_helpful(
  trial: Trial,
  before: Survey,
  problem: Problem,
  swap: Swap,
) -> Suggestion? {
  proved require before.is_of(trial) and trial.field.allows(swap)
  claim if result is some(it) {
    it.swap == swap and it.is_sound(trial.field, trial.entries(), trial.standards())
  }

  var field = trial.field
  field.swap(swap)
  proof fairness.moving_plants_keeps_totals(trial.field, field)

  after = Survey(Trial { ..trial, field })
  if does_harm(before, after) { return none }
  gains = gains_between(before, after)
  if not gains.any(gain => gain.eases(problem, after)) { return none }
  Suggestion { swap, gains }
}

// The field once these swaps have been dug, in order.
pub spec fn dug(field: Field, swaps: [Swap]) -> Field {
  last = swaps.last() else return field
  dug(field, swaps[..swaps.size - 1]).traded(last)
}

pub fn after_swaps(field: Field, swaps: [Swap]) -> Field {
  claim result == dug(field, swaps)
  claim keeps_counts(field, result)
  claim keeps_established(field, result)
  claim keeps_ground(field, result)
  claim every at, plot in field.plots { result.plots[at].is_established() == plot.is_established() }
  claim every at, plot in field.plots {
    result.plots[at] == plot or any swap in swaps { at == swap.from or at == swap.to }
  }

  var swapped = field
  for done, swap in swaps {
    invariant swapped == dug(field, swaps[..done])

    swapped.swap(swap)
  }

  swapped
}

// Each step is sound on the field as the steps before it have left it.
spec fn can_be_followed(steps: [Suggestion], trial: Trial) -> Bool {
  opaque
  every done, step in steps {
    step.is_sound(
      dug(trial.field, steps[..done].map(it => it.swap)),
      trial.entries(),
      trial.standards(),
    )
  }
}

spec fn digs_only_where_free(field: Field, swap: Swap) -> Bool {
  field.can_be_dug(swap.from) and field.can_be_dug(swap.to)
}

proof fn plan_grows(steps: [Suggestion], step: Suggestion, trial: Trial, field: Field) {
  require can_be_followed(steps, trial) and field == dug(trial.field, steps.map(it => it.swap))
  require step.is_sound(field, trial.entries(), trial.standards())
  claim can_be_followed(steps + [step], trial)
  claim field.traded(step.swap) == dug(trial.field, (steps + [step]).map(it => it.swap))

  prove every done in 0..=steps.size { (steps + [step])[..done] == steps[..done] }
}

// Takes the first suggestion for each problem in turn, until there are no more. That has to end,
// since each swap makes something better and nothing worse.
pub fn plan_swaps(
  trial: Trial,
  reach: Reach = :full,
  off_limits: Set<Int> = Set(),
) -> List<Suggestion> {
  claim can_be_followed(result, trial)
  claim every step in result { avoids(step.swap, off_limits) }

  // Whoever follows the list with a spade never digs in an established or unusable plot.
  claim every step in result { digs_only_where_free(trial.field, step.swap) }

  var planned = copy trial, survey = Survey(trial)
  var steps = List<Suggestion>()
  loop {
    invariant survey.is_of(planned) and planned.varieties == trial.varieties
    invariant planned.field == dug(trial.field, steps.map(it => it.swap))
    invariant keeps_established(trial.field, planned.field)
      and keeps_ground(trial.field, planned.field)
    invariant can_be_followed(steps, trial)

    steps_before = steps.size
    var tried = List<Problem>(), findings = find_problems(planned, survey)
    while findings.first_where(it => not tried.has(it.problem)) is some(finding) {
      invariant survey.is_of(planned) and planned.varieties == trial.varieties
      invariant planned.field == dug(trial.field, steps.map(it => it.swap))
      invariant keeps_established(trial.field, planned.field)
        and keeps_ground(trial.field, planned.field)
      invariant can_be_followed(steps, trial)
      invariant every step in steps { digs_only_where_free(trial.field, step.swap) }

      tried.push(finding.problem)
      step = suggest(planned, survey, finding, 1, reach: reach, off_limits: off_limits).pop()
        else continue
      proof plan_grows(steps, step, trial, planned.field)

      // allow(slow-guard): The survey below goes over every plot anyway.
      planned.field.swap(step.swap)
      steps.push(step)
      survey = Survey(planned)
      findings = find_problems(planned, survey)
    }

    if steps.size == steps_before { return steps }
  }
}
