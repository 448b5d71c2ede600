import ./samples { listed, trial_of }
import ./sketch { sketch }

test "a variety can keep its own name, but not take another's" {
  var trial = trial_of(["1 2"])
  trial.edit_variety(2, "v2", 6)
  expect trial.edit_variety(2, "v1", 7) fails :name_taken("V1")
  expect listed(trial) == ["1 V1 ×1", "2 v2 ×6"]
}

test "removing a variety empties its plots and frees its number" {
  var trial = trial_of(["A1 A2 ~B2 B3"])
  trial.remove_variety(2)
  expect trial.field == sketch(["A1 A ~B B3"])
  for name in ["Wren", "Teal"] { trial.add_variety(name, 3) }
  expect listed(trial) == ["1 V1 ×1", "2 Wren ×3", "3 V3 ×1", "4 Teal ×3"]
}

test "a variety with an established plant can't be removed" {
  var trial = trial_of(["A1 A1!"])
  expect trial.remove_variety(1) fails :established("V1")
  expect trial == trial_of(["A1 A1!"])
}

test "a saved trial reads back, and one that makes no sense is refused" {
  trial = trial_of(["A1! ~B2 #"])
  saved = json.encode(trial)
  expect json.try_decode<Trial>(saved) == trial

  (good, bad) = each(
    (`"plant":{"entry":2`, `"plant":{"entry":3`),
    (`"varieties":[`, `"varieties":[{"entry":1,"name":"Twin","plants":1},`),
    (`"rows":1`, `"rows":2`),
    (`"wet"`, `"unusable"`),
  )
  expect json.try_decode<Trial>(saved.replace(good, bad)) is none
}
