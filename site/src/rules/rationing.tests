import ./samples { stocked, with_standards }

// How many plots each variety is given, beyond its established ones.
fn shares(trial: Trial, plots: Size, seed: u32) -> List<Int> {
  var rng = random.new(seed)
  picked = ration(trial, plots, edit rng)
  trial.entries().map(entry => picked.count(it => it == entry))
}

test "plots go to those with none, then to a standard for each block, then to the fewest" (
  seed: u32,
) {
  trial = with_standards(stocked(["A1! A1! B C"], [4, 4, 9]), [3])
  expect shares(trial, 2, seed) == [0, 1, 1]
  expect shares(trial, 4, seed) == [0, 1, 3]
  expect shares(trial, 5, seed) == [0, 2, 3]
  expect shares(trial, 7, seed) == [1, 3, 3]
  expect shares(trial, 99, seed) == [2, 4, 9]
}

test "ties are drawn" {
  trial = stocked(["A"], [2, 2, 2])
  outcomes = Set.of(List.filled_by(30, seed => shares(trial, 4, u32(seed))))
  expect outcomes == Set.of<List<Int>>([[2, 1, 1], [1, 2, 1], [1, 1, 2]])
}
