// Suggests swaps. Each one eases a problem, and leaves no variety worse off.
import ./effects { Gain, does_harm, gains_between }
import ./field { Field, Swap, keeps_counts, keeps_established }
import ./findings { Finding, Problem, find_problems }
import ./screening { is_ruled_out }
import ./shortlist { likely_swaps }
import ./survey { Survey }
import ./trial { Trial }

pub data Suggestion { swap: Swap, gains: List<Gain> }

// Up to `most` different ways to ease one problem. Swaps that free just one of two neighbors are
// given only if none is found that frees both.
pub fn suggest(trial: Trial, survey: Survey, finding: Finding, most: Size) -> List<Suggestion> {
  claim every suggestion in result { trial.field.allows(suggestion.swap) }

  // Nobody is told to dig up an established plant, even if they make the swap with a spade.
  claim every suggestion in result {
    every at in [suggestion.swap.from, suggestion.swap.to] {
      if trial.field.plots[at].plant is some(plant) { not plant.is_established }
    }
  }

  var found = List<Suggestion>(), halfway = List<Suggestion>()
  for swap in likely_swaps(survey, finding) {
    if found.size == most { break }
    if not trial.field.allows(swap) or is_ruled_out(survey, finding.problem, swap) { continue }
    gains = gains_if_helpful(trial, survey, finding.problem, swap) else continue
    if not gains.any(gain => gain.half_mends(finding.problem)) {
      found.push(Suggestion { swap, gains })
    } else if halfway.size < most {
      halfway.push(Suggestion { swap, gains })
    }
  }

  if found.is_empty() { halfway } else { found }
}

// It's none if the swap does any harm, or doesn't ease the problem.
fn gains_if_helpful(trial: Trial, before: Survey, problem: Problem, swap: Swap) -> List<Gain>? {
  after = Survey(Trial { ..trial, field: after_swaps(trial.field, [swap]) })
  if does_harm(before, after) { return none }
  gains = gains_between(before, after)
  if gains.any(gain => gain.eases(problem, after)) { gains } else { none }
}

pub fn after_swaps(field: Field, swaps: [Swap]) -> Field {
  claim keeps_counts(field, result)
  claim keeps_established(field, result)

  var swapped = field
  for swap in swaps { swapped.swap(swap) }
  swapped
}

// Takes the first suggestion for each problem in turn, until there are no more. That has to end,
// since each swap makes something better and nothing worse.
pub fn plan_swaps(trial: Trial) -> List<Suggestion> {
  var planned = copy trial, survey = Survey(trial)
  var steps = List<Suggestion>()
  loop {
    steps_before = steps.size
    var tried = List<Problem>(), findings = find_problems(planned, survey)
    while findings.first_where(it => not tried.has(it.problem)) is some(finding) {
      tried.push(finding.problem)
      step = suggest(planned, survey, finding, 1).pop() else continue

      // allow(slow-guard): The survey below goes over every plot anyway.
      planned.field.swap(step.swap)
      steps.push(step)
      survey = Survey(planned)
      findings = find_problems(planned, survey)
    }

    if steps.size == steps_before { return steps }
  }
}
