import ./samples { stocked, trial_of, with_standards }

fn usual_obstacle(trial: Trial) -> Obstacle? { obstacle_to(Clearing(trial)) }

test "a layout needs a block, a plant to place, and a plot that it may use" {
  expect usual_obstacle(trial_of(["1 2"])) == :no_blocks
  expect usual_obstacle(trial_of([each("A A", "A1! A")])) == :nothing_to_place(:established)
  expect usual_obstacle(stocked(["A1! A1"], [1])) == :nothing_to_place(:established)
  expect usual_obstacle(trial_of([each("A1! 2", "A1! ~A2")])) == :no_room(:established)
  expect usual_obstacle(trial_of([each("A1", "A1! A 2")])) is none
}

// V1 is the standard, and there'd be no obstacle if it could move.
fn obstacle_round_standard(row: Str, plants: [Int]) -> Obstacle? {
  trial = with_standards(stocked([row], plants), [1])
  expect usual_obstacle(trial) is none
  obstacle_to(Clearing(trial, staying: :established_and_standards))
}

test "standards that are left in place may leave nothing to place, or no plot to use" {
  expect obstacle_round_standard("A1 A2! B1 B", [2, 1])
    == :nothing_to_place(:established_and_standards)
  expect obstacle_round_standard(each("A1 A1 2", "~A1 A A2"), [2, 1])
    == :no_room(:established_and_standards)
  expect obstacle_round_standard("A1 A2! B1 B", [3, 1]) is none
}

test "standards aren't left to mix a block, unless established plants have mixed it" {
  row = each("A B1 ~B1", "A ~B1 B2!", "A B1 ~B1!")
  expect obstacle_round_standard(row, [2, 2]) == :mixed_by_standards(1)
  expect obstacle_round_standard(each("A B2! ~B2! ~B1 B1", "A B1 ~B2", "A 1 ~1"), [2, 3]) is none
}

test "a standard isn't left in more plots than it has plants, unless they're all established" {
  row = each("A1 A1 A1 A", "A1! A1! A1 A", "A1 A1 1 A")
  expect obstacle_round_standard(row, [2, 1]) == :overplanted_standard(1)
  expect obstacle_round_standard(each("A1 A1 A2 A2", "A1! A1! A1! A"), [2, 1]) is none
}
