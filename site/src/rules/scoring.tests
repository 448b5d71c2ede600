import random
import ./findings { Problem, find_problems }
import ./plot { Entry }
import ./samples { clumped_trial, random_trial, with_drawn_standards }
import ./trial { Trial }

// It's none for a problem that a score leaves out.
fn is_for_a_standard(problem: Problem, standards: [Entry]) -> Bool? {
  match problem {
    :missing_standard(_) => true
    :crowded(entry, _) => standards.has(entry)
    :same_neighbor(a, b) => standards.has(a) or standards.has(b)
    :cut_off(_) => false
    :unplanted(_) | :unblocked | :mixed_block(_) | :overplanted(_) => none
  }
}

fn expect_score_of(trial: Trial, score: Score) {
  survey = Survey(trial)
  kinds = find_problems(trial, survey).map(it => is_for_a_standard(it.problem, trial.standards()))
  expect score.standards.count == kinds.count(it => it == true)
  expect score.others.count == kinds.count(it => it == false)

  tallies = survey.tallies.values()
  in_blocks = tallies.count(it => not it.blocks.is_empty())
  expect score.unlinked_pairs == pair_count(in_blocks) - survey.comparable_pairs
  expect score.repeats == tallies.sum(it => it.blocks.size - it.distinct_blocks().size)
}

test "a score agrees with Checks, after any swaps" (seed: u32) {
  set_time_limit(120s)
  var rng = random.new(seed)
  var trial = with_drawn_standards(each(random_trial(seed), clumped_trial(seed)), seed)
  var draft = Draft(Survey(trial))
  for _ in 0..8 {
    expect_score_of(trial, draft.score())
    swap = Swap { from: rng.below(trial.field.plots.size), to: rng.below(trial.field.plots.size) }
    if trial.field.allows(swap) {
      trial.field.swap(swap)
      draft.swap(swap)
    }
  }
}
