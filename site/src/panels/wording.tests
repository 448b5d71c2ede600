import ../rules/samples { trial_of }

test "a list of names is cut short after eight" {
  trial = trial_of(["1 2 3 4 5 6 7 8 9"])
  expect listing(trial, [2]) == "V2"
  expect listing(trial, trial.entries()[..8]) == "V1, V2, V3, V4, V5, V6, V7 and V8"
  expect listing(trial, trial.entries()) == "V1, V2, V3, V4, V5, V6, V7 and 2 more"
}

test "a headline names up to three varieties, or else the first two and how many more" {
  trial = trial_of(["1 2 3 4"])
  (size, start) =
    each((1, "V1 is"), (2, "V1 and V2 are"), (3, "V1, V2 and V3 are"), (4, "V1, V2 and 2 more are"))
  entries = trial.entries()[..size]
  expect headline(trial, Finding { problem: :cut_off(entries), plots: [] })
    == "{start} cut off from the rest"
  expect headline(trial, Finding { problem: :unplanted(entries), plots: [] })
    == "{start} not on the map"
}

test "a layout's every loss is warned of, and it's called worse only if it links no more pairs" {
  (pairs, problems) = (each(-1, 0, 1), each(-1, 0, 1))
  now = Figures { linked_pairs: 5, problems: 3 }
  said = layout_warnings(now, Figures { linked_pairs: 5 + pairs, problems: 3 + problems }).join(" ")
  expect said.contains("fewer pairs") == (pairs < 0)
  expect said.contains("more problems") == (problems > 0)
  expect said.contains("more pairs") == (pairs > 0 and problems > 0)
  expect said.contains("worse") == (pairs <= 0 and not said.is_empty())
}
