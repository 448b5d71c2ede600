import ./samples { trial_of, with_standards }
import ./sketch { sketch }

test "only established plants stay on the map, and standards if they're to be left" {
  trial = with_standards(trial_of(["A1 A1! A2 A2! 1 3"]), [1])
  expect Clearing(trial).cleared.field == sketch(["A A1! A A2! . ."])
  expect Clearing(trial, staying: :established_and_standards).cleared.field
    == sketch(["A1 A1! A A2! 1 ."])
}
