import ./samples { problems }
import ./swaps { after_swaps, plan_swaps }

test "the example has one of each mistake" {
  expect problems(example_trial()) == [
    :cut_off([34, 35, 36, 37, 38, 39, 40]),
    :mixed_block(6),
    :crowded(17, :wet),
    :crowded(6, :edge),
    :crowded(20, :edge),
    :same_neighbor(11, 29),
  ]
}

test "swaps mend all of the example but its badly drawn block" {
  trial = example_trial()
  field = after_swaps(trial.field, plan_swaps(trial).map(step => step.swap))
  expect problems(Trial { ..trial, field }) == [:mixed_block(6)]
}
