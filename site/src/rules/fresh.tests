import ./example { example_trial }
import ./findings { Problem, find_problems }
import ./samples {
  forty_pairs, largest_field, rows_with_a_standard, stocked, stocked_on, with_standards,
}
import ./sketch { sketch }

fn laid_out(trial: Trial, draw: Draw) -> Trial { Trial { ..trial, field: lay_out(trial, draw) } }

fn problems(trial: Trial) -> List<Problem> {
  find_problems(trial, Survey(trial)).map(it => it.problem)
}

fn block_counts(trial: Trial) -> List<Int> {
  Survey(trial).tallies.values().map(it => it.distinct_blocks().size)
}

fn plot_counts(trial: Trial) -> List<Int> { trial.entries().map(it => trial.field.plot_count(it)) }

fn plots_of(trial: Trial, entry: Entry) -> List<Int> {
  trial.field.indexes_where(plot => plot.entry() == entry)
}

test "forty varieties in pairs are all linked, in two blocks each, with no problem" {
  after = laid_out(forty_pairs(10), each(1..=20))
  expect Survey(after).comparable_pairs == 780 and problems(after) == []
  expect block_counts(after) == List.filled(40, 2)
}

test "the example is mended round its established plants, and block G's wet plots stay empty" {
  before = example_trial()
  after = laid_out(before, each(1..=20))
  expect Survey(after).comparable_pairs == 780 and problems(after) == []
  expect block_counts(after) == List.filled(40, 3) and plot_counts(after) == List.filled(40, 3)

  established = before.field.indexes_where(plot => plot.is_established())
  expect established.size == 9
  expect established.all(at => after.field.plots[at] == before.field.plots[at])
  expect not after.field.plots.any(it => it.block == 6 and it.ground == :wet and it.is_planted())
}

test "a standard is once in every block, and off the edge, though that crowds more seedlings" {
  set_time_limit(120s)
  after = laid_out(rows_with_a_standard(), each(1..=20))
  cascade = plots_of(after, 41)
  expect cascade.map(at => at / 9) == [0, 1, 2, 3, 4]
  expect cascade.map(at => after.field.is_edge(at)) == [true, false, false, false, true]
  expect Survey(after).comparable_pairs == 820
  expect problems(after).size == 22
  expect problems(after).all(it => it is :crowded(entry, :edge) and entry != 41)
}

test "when room runs out, each variety gets a plot, and the standard one in each block" {
  after = laid_out(with_standards(stocked(["A A A B B B"], [3, 3, 3, 5]), [4]), each(1..=20))
  expect plots_of(after, 4).map(at => at / 3) == [0, 1]
  expect plot_counts(after)[..3].sorted() == [1, 1, 2]
  expect Survey(after).comparable_pairs == 6
}

test "plots that would mix a block are passed over, even if a plant is left out" {
  after = laid_out(stocked(["A A ~A ~A ~A", "~B1! B B ~B #"], [2, 2, 2]), each(1..=20))
  expect after.field.indexes_where(plot => plot.is_planted()) == [2, 3, 4, 5, 8]
  expect plot_counts(after).sorted() == [1, 2, 2]
}

test "extra plots go, unless they're established, and no plant stays outside the blocks" {
  field = lay_out(stocked(["A1! A1! A1 A 2"], [1, 1]), each(1..=20))
  expect field == sketch(["A1! A1! A2 A ."]) or field == sketch(["A1! A1! A A2 ."])
}

test "two hundred varieties are all linked in the largest field, with no problem" {
  set_time_limit(120s)
  after = laid_out(stocked_on(largest_field(), List.filled(200, 4)), 1)
  expect Survey(after).comparable_pairs == 19900 and problems(after) == []
  expect plot_counts(after) == List.filled(200, 4)
}
