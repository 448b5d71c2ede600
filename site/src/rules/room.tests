import ./clearing { Clearing }
import ./samples { trial_of, with_standards }

fn room_in(lines: [Str]) -> (List<Int>, List<Int>) {
  room = Room(Clearing(trial_of(lines)).cleared.field)
  (room.open, room.passed_over)
}

test "a block with no established plant uses the ground that it has more of, or dry if tied" {
  expect room_in(["A A1 ~A ~A ~A"]) == ([2, 3, 4], [0, 1])
  expect room_in(["A ~A1 . # ~."]) == ([0], [1])
}

test "a block uses the ground, or both grounds, that its established plants stand on" {
  expect room_in(["~B1! B B ~B B"]) == ([3], [1, 2, 4])
  expect room_in(["~B1! B2! B ~B ~B"]) == ([2, 3, 4], [])
}

// V1 is the standard.
fn room_round_standard(row: Str) -> (List<Int>, List<Int>) {
  trial = with_standards(trial_of([row]), [1])
  room = Room(Clearing(trial, staying: :established_and_standards).cleared.field)
  (room.open, room.passed_over)
}

test "the room round a standard is the usual room, less its own plots" {
  expect room_round_standard("A1 A2 A ~A B B1") == ([1, 2, 4], [3])
  expect room_round_standard("A2! ~A3! ~A1 ~A A") == ([3, 4], [])
}

test "a standard on ground that's passed over closes its block, and no other" {
  expect room_round_standard("~A1 ~A A A A2 B B") == ([5, 6], [1, 2, 3, 4])
  expect room_round_standard("A1 ~A ~A B") == ([3], [1, 2])
}
