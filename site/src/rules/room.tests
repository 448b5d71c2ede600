import random
import ./samples { stocked, trial_of, with_standards }
import ./sketch { sketch }

fn room_in(lines: [Str]) -> (List<Int>, List<Int>) {
  room = Room(sketch(lines))
  (room.open, room.passed_over)
}

test "a block with no established plant uses the ground that it has more of, or dry if tied" {
  expect room_in(["A A1 ~A ~A ~A"]) == ([2, 3, 4], [0, 1])
  expect room_in(["A ~A1 . # ~."]) == ([0], [1])
}

test "a block uses the ground, or both grounds, that its established plants stand on" {
  expect room_in(["~B1! B B ~B B"]) == ([3], [1, 2, 4])
  expect room_in(["~B1! B2! B ~B ~B"]) == ([2, 3, 4], [])
}

// How many plots each variety is given, beyond its established ones.
fn shares(trial: Trial, plots: Size, seed: u32) -> List<Int> {
  var rng = random.new(seed)
  picked = ration(trial, plots, edit rng)
  trial.entries().map(entry => picked.count(it => it == entry))
}

test "plots go to those with none, then to a standard for each block, then to the fewest" (
  seed: u32,
) {
  trial = with_standards(stocked(["A1! A1! B C"], [4, 4, 9]), [3])
  expect shares(trial, 2, seed) == [0, 1, 1]
  expect shares(trial, 4, seed) == [0, 1, 3]
  expect shares(trial, 5, seed) == [0, 2, 3]
  expect shares(trial, 7, seed) == [1, 3, 3]
  expect shares(trial, 99, seed) == [2, 4, 9]
}

test "ties are drawn" {
  trial = stocked(["A"], [2, 2, 2])
  outcomes = Set.of(List.filled_by(30, seed => shares(trial, 4, u32(seed))))
  expect outcomes == Set.of<List<Int>>([[2, 1, 1], [1, 2, 1], [1, 1, 2]])
}

test "a layout needs a block, a plant to place, and a plot that it may use" {
  expect obstacle_to(trial_of(["1 2"])) == :no_blocks
  expect obstacle_to(trial_of([each("A A", "A1! A")])) == :nothing_to_place
  expect obstacle_to(stocked(["A1! A1"], [1])) == :nothing_to_place
  expect obstacle_to(trial_of([each("A1! 2", "A1! ~A2")])) == :no_room
  expect obstacle_to(trial_of([each("A1", "A1! A 2")])) is none
}
