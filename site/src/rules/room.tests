import random
import ./samples { stocked, trial_of, with_standards }
import ./sketch { sketch }

fn room_in(lines: [Str]) -> (List<Int>, List<Int>) {
  room = Room(cleared(trial_of(lines)).field)
  (room.open, room.passed_over)
}

test "a block with no established plant uses the ground that it has more of, or dry if tied" {
  expect room_in(["A A1 ~A ~A ~A"]) == ([2, 3, 4], [0, 1])
  expect room_in(["A ~A1 . # ~."]) == ([0], [1])
}

test "a block uses the ground, or both grounds, that its established plants stand on" {
  expect room_in(["~B1! B B ~B B"]) == ([3], [1, 2, 4])
  expect room_in(["~B1! B2! B ~B ~B"]) == ([2, 3, 4], [])
}

// V1 is the standard.
fn room_round_standard(row: Str) -> (List<Int>, List<Int>) {
  room = Room(cleared(with_standards(trial_of([row]), [1]), leaves_standards: true).field)
  (room.open, room.passed_over)
}

test "only established plants stay on the map, and standards if they're to be left" {
  trial = with_standards(trial_of(["A1 A1! A2 A2! 1 3"]), [1])
  expect cleared(trial).field == sketch(["A A1! A A2! . ."])
  expect cleared(trial, leaves_standards: true).field == sketch(["A1 A1! A A2! 1 ."])
}

test "the room round a standard is the usual room, less its own plots" {
  expect room_round_standard("A1 A2 A ~A B B1") == ([1, 2, 4], [3])
  expect room_round_standard("A2! ~A3! ~A1 ~A A") == ([3, 4], [])
}

test "a standard on ground that's passed over closes its block, and no other" {
  expect room_round_standard("~A1 ~A A A A2 B B") == ([5, 6], [1, 2, 3, 4])
  expect room_round_standard("A1 ~A ~A B") == ([3], [1, 2])
}

// How many plots each variety is given, beyond its established ones.
fn shares(trial: Trial, plots: Size, seed: u32) -> List<Int> {
  var rng = random.new(seed)
  picked = ration(trial, plots, edit rng)
  trial.entries().map(entry => picked.count(it => it == entry))
}

test "plots go to those with none, then to a standard for each block, then to the fewest" (
  seed: u32,
) {
  trial = with_standards(stocked(["A1! A1! B C"], [4, 4, 9]), [3])
  expect shares(trial, 2, seed) == [0, 1, 1]
  expect shares(trial, 4, seed) == [0, 1, 3]
  expect shares(trial, 5, seed) == [0, 2, 3]
  expect shares(trial, 7, seed) == [1, 3, 3]
  expect shares(trial, 99, seed) == [2, 4, 9]
}

test "ties are drawn" {
  trial = stocked(["A"], [2, 2, 2])
  outcomes = Set.of(List.filled_by(30, seed => shares(trial, 4, u32(seed))))
  expect outcomes == Set.of<List<Int>>([[2, 1, 1], [1, 2, 1], [1, 1, 2]])
}

test "a layout needs a block, a plant to place, and a plot that it may use" {
  expect obstacle_to(trial_of(["1 2"])) == :no_blocks
  expect obstacle_to(trial_of([each("A A", "A1! A")])) == :nothing_to_place
  expect obstacle_to(stocked(["A1! A1"], [1])) == :nothing_to_place
  expect obstacle_to(trial_of([each("A1! 2", "A1! ~A2")])) == :no_room
  expect obstacle_to(trial_of([each("A1", "A1! A 2")])) is none
}

// V1 is the standard, and there'd be no obstacle if it could move.
fn obstacle_round_standard(row: Str, plants: [Int]) -> Obstacle? {
  trial = with_standards(stocked([row], plants), [1])
  expect obstacle_to(trial) is none
  obstacle_to(trial, leaves_standards: true)
}

test "standards that are left in place may leave nothing to place, or no plot to use" {
  expect obstacle_round_standard("A1 A2! B1 B", [2, 1]) == :nothing_to_place
  expect obstacle_round_standard(each("A1 A1 2", "~A1 A A2"), [2, 1]) == :no_room
  expect obstacle_round_standard("A1 A2! B1 B", [3, 1]) is none
}

test "standards aren't left to mix a block, unless established plants have mixed it" {
  row = each("A B1 ~B1", "A ~B1 B2!", "A B1 ~B1!")
  expect obstacle_round_standard(row, [2, 2]) == :mixed_by_standards(1)
  expect obstacle_round_standard(each("A B2! ~B2! ~B1 B1", "A B1 ~B2", "A 1 ~1"), [2, 3]) is none
}

test "a standard isn't left in more plots than it has plants, unless they're all established" {
  row = each("A1 A1 A1 A", "A1! A1! A1 A", "A1 A1 1 A")
  expect obstacle_round_standard(row, [2, 1]) == :overplanted_standard(1)
  expect obstacle_round_standard(each("A1 A1 A2 A2", "A1! A1! A1! A"), [2, 1]) is none
}
