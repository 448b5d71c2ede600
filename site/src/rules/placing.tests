import ./samples { random_trial, stocked, trial_of }
import ./sketch { sketch }

test "a spare plant goes to a block that lacks its variety" (seed: u32) {
  var trial = trial_of(["A1 A A B ."])
  trial.edit_variety(1, "V1", 2)
  expect place_spares(trial, seed) == sketch(["A1 A A B1 ."])
}

test "the last open plot goes to a variety that has none" (seed: u32) {
  var trial = trial_of(["A1 A"])
  trial.edit_variety(1, "V1", 5)
  trial.add_variety("New", 5)
  expect place_spares(trial, seed) == sketch(["A1 A2"])
}

test "it places as many as fit, and never more than the breeder has" (seed: u32) {
  var trial = random_trial(seed)
  for name in ["New", "Newer"] { trial.add_variety(name, 2) }
  placed = Trial { ..trial, field: place_spares(trial, seed) }

  expect spare_plants(placed).size == max(0, 4 - open_plots(trial.field).size)
  expect placed.varieties.all(it => placed.field.plot_count(it.entry) <= it.plants)
}

test "a seed keeps its scatter, with room to spare or without" {
  var trial = stocked(["A1 A ~A B B", "B2! C C . C"], [3, 3, 1])
  expect place_spares(trial, 7) == sketch(["A1 A3 ~A2 B1 B", "B2! C C2 . C1"])
  trial.add_variety("New", 9)
  expect place_spares(trial, 7) == sketch(["A1 A4 ~A2 B4 B1", "B2! C4 C3 . C2"])
}
