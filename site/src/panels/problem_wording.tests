import ../rules/samples { trial_of }

test "a list of names is cut short after eight" {
  trial = trial_of(["1 2 3 4 5 6 7 8 9"])
  expect listing(trial, [2]) == "V2"
  expect listing(trial, trial.entries()[..8]) == "V1, V2, V3, V4, V5, V6, V7 and V8"
  expect listing(trial, trial.entries()) == "V1, V2, V3, V4, V5, V6, V7 and 2 more"
}

test "a headline names up to three varieties, or else the first two and how many more" {
  trial = trial_of(["1 2 3 4"])
  (size, start) =
    each((1, "V1 is"), (2, "V1 and V2 are"), (3, "V1, V2 and V3 are"), (4, "V1, V2 and 2 more are"))
  entries = trial.entries()[..size]
  expect headline(trial, Finding { problem: :cut_off(entries), plots: [] })
    == "{start} cut off from the rest"
  expect headline(trial, Finding { problem: :unplanted(entries), plots: [] })
    == "{start} not on the map"
}
