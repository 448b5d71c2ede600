import ./samples { problems, trial_of, with_standards }

fn findings_in(trial: Trial) -> List<Finding> { find_problems(trial, Survey(trial)) }

test "a field with no plants has no problems, even if none of it is usable" {
  expect problems(trial_of([each(". ~A A", "# #")])).is_empty()
}

test "each group but the largest is cut off" {
  expect findings_in(trial_of(["A1 A2 B3 B4 B5 C6"])) == [
    Finding { problem: :cut_off([1, 2]), plots: [0, 1] },
    Finding { problem: :cut_off([6]), plots: [5] },
  ]
}

test "plants outside the blocks are one problem, and not a group each" {
  expect findings_in(trial_of(["1 2 A3 A4 ."])) == [Finding { problem: :unblocked, plots: [0, 1] }]
}

test "a block is mixed only if it has plants on both kinds of ground" {
  expect problems(trial_of(["~A1 A A1"])) == [:mixed_block(0)]
  expect problems(trial_of(["A1 ~A A1"])).is_empty()
}

test "a standard is missing from the blocks that have plants but lack it, with all their plots" {
  trial = with_standards(trial_of(["A1 A2 A3 . B2 B . C . D3"]), [1])
  expect findings_in(trial) == [Finding { problem: :missing_standard(1), plots: [4, 5, 9] }]
}

test "a standard is missing even if it's only outside the blocks, but not if it's off the map" {
  var trial = trial_of(["1 . A2"])
  trial.add_variety("Cascade", 3)
  expect problems(with_standards(trial, [1, 3]))
    == [:unplanted([3]), :unblocked, :missing_standard(1)]
}

test "missing standards are listed after mixed blocks, and before crowding" {
  trial = with_standards(trial_of(["~A1 A2 . B2 . B3"]), [1, 2, 3])
  expect problems(trial)
    == [:mixed_block(0), :missing_standard(1), :missing_standard(3), :crowded(1, :wet)]
}

test "over half of a variety's plots on wet ground is a problem, but half isn't" {
  found = findings_in(trial_of(["~A1 ~A1 B1 . ~A2 B2 . ."]))
  expect found == [Finding { problem: :crowded(1, :wet), plots: [0, 1] }]
}

test "nobody is worse off where every plot is wet, and on an edge" {
  expect problems(trial_of(["~A1 ~A2 ~A3"])).is_empty()
}

test "a variety is crowded onto edges, which unusable ground makes too" {
  expect problems(trial_of(["A1 . . . A2", ". A1 . A2 .", ". . . . ."])).is_empty()
  expect problems(trial_of(["A1 . . . A2", ". A1 . A2 #", ". . . . ."])) == [:crowded(2, :edge)]
}

test "two varieties that are always together are reported once" {
  expect problems(trial_of(["A1 A2 . A2 A1"])) == [:same_neighbor(1, 2)]
}

test "a variety can always be beside one that isn't always beside it" {
  found = findings_in(trial_of(["A2 A1 A2 . A1"]))
  expect found == [Finding { problem: :same_neighbor(2, 1), plots: [0, 2, 1] }]
}

test "corners don't make neighbors, and one plot apart is enough" {
  expect problems(trial_of(["A1 A2 . A1 .", ". . . . A2"])).is_empty()
  expect problems(trial_of(["A1 A2 . A1 A2 . A1 . A2"])).is_empty()
}

test "a variety with no plots, or more plots than plants, is reported" {
  var trial = trial_of(["A1 A1"])
  trial.edit_variety(1, "V1", 1)
  trial.add_variety("Wren", 3)
  expect problems(trial) == [:unplanted([2]), :overplanted(1)]
}
