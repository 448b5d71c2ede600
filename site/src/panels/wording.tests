import ../rules/samples { trial_of }

test "a list of names is cut short after eight" {
  trial = trial_of(["1 2 3 4 5 6 7 8 9"])
  expect listing(trial, [2]) == "V2"
  expect listing(trial, trial.entries()[..8]) == "V1, V2, V3, V4, V5, V6, V7 and V8"
  expect listing(trial, trial.entries()) == "V1, V2, V3, V4, V5, V6, V7 and 2 more"
}
