// Helpers for the tests: trials to start from, and short accounts of a trial to compare.
import random
import ./example { example_trial }
import ./field { Field, Side }
import ./findings { Problem, find_problems }
import ./plot { Entry }
import ./sketch { sketch }
import ./survey { Survey }
import ./trial { Trial, Variety }

// Lists the varieties that are in the field as V1, V2 and so on, with just enough plants of each.
pub fn trial_on(field: Field) -> Trial {
  var varieties = List<Variety>()
  for entry in 1..=200 {
    plants = field.plot_count(entry)
    if plants > 0 { varieties.push(Variety { entry, name: "V{entry}", plants }) }
  }

  Trial { name: "Test", varieties, field }
}

pub fn trial_of(lines: [Str]) -> Trial { trial_on(sketch(lines)) }

// Lists V1, V2 and so on with these numbers of plants, whatever is in the field.
pub fn stocked_on(field: Field, plants: [Int]) -> Trial {
  var varieties = List<Variety>()
  for i, count in plants {
    varieties.push(Variety { entry: i + 1, name: "V{i + 1}", plants: count })
  }

  Trial { name: "Test", varieties, field }
}

pub fn stocked(lines: [Str], plants: [Int]) -> Trial { stocked_on(sketch(lines), plants) }

// Each variety, as its number, its name and its number of plants.
pub fn listed(trial: Trial) -> List<Text> {
  trial.varieties.map(it => "{it.entry} {it.name} ×{it.plants}")
}

pub fn problems(trial: Trial) -> List<Problem> {
  find_problems(trial, Survey(trial)).map(it => it.problem)
}

pub fn with_standards(trial: Trial, standards: [Entry]) -> Trial {
  var marked = trial
  for entry in standards { marked.mark_standard(entry, true) }
  marked
}

// Marks up to three varieties, which are the same for the same seed.
pub fn with_drawn_standards(trial: Trial, seed: u32) -> Trial {
  var rng = random.new(seed)
  count = rng.between(1, 3)
  with_standards(trial, rng.sample(trial.entries(), count))
}

// A small field with a bit of everything, which is the same for the same seed.
pub fn random_trial(seed: u32) -> Trial {
  var rng = random.new(seed)
  var field = Field(rng.between(1, 6), rng.between(1, 6))
  (varieties, blocks) = (rng.between(1, 12), rng.between(1, 9))
  for at in 0..field.plots.size {
    if rng.chance(0.8) { field.paint(at, :variety(rng.between(1, varieties))) }
    if rng.chance(0.9) { field.paint(at, :block(rng.below(blocks))) }
    if rng.chance(0.2) { field.paint(at, :ground(:wet)) }
    if rng.chance(0.05) { field.paint(at, :ground(:unusable)) }
    if rng.chance(0.2) { field.paint(at, :established(true)) }
  }

  trial_on(field)
}

// The example, with its cut-off blocks H and I planted last year.
pub fn established_example() -> Trial {
  var field = example_trial().field
  for at in field.indexes_where(plot => plot.block == 7 or plot.block == 8) {
    field.paint(at, :established(true))
  }

  Trial { ..example_trial(), field }
}

// Each variety's two plants are side by side, in blocks of two rows. The last two rows are wet.
pub fn side_by_side_trial(rows: Side, columns: Side, block_width: Side) -> Trial {
  var field = Field(rows, columns)
  blocks_across = columns / block_width
  for at in 0..field.plots.size {
    (row, column) = (field.row_of(at), field.column_of(at))
    field.paint(at, :variety(at / 2 + 1))
    field.paint(at, :block(row / 2 * blocks_across + column / block_width))
    if row >= rows - 2 { field.paint(at, :ground(:wet)) }
  }

  trial_on(field)
}

// Forty varieties in pairs fill the first ten rows, and any others are bare.
pub fn forty_pairs(rows: Side) -> Trial {
  trial_on(side_by_side_trial(10, 8, 2).field.resized(rows, 8) else panic("no plant is cut off"))
}

// Five empty rows, each a block, for forty seedlings and five plants of a standard.
pub fn rows_with_a_standard() -> Trial {
  var field = Field(5, 9)
  for at in 0..45 { field.paint(at, :block(at / 9)) }
  var trial = stocked_on(field, List.filled(40, 1))
  trial.add_variety("Cascade", 5)
  with_standards(trial, [41])
}

// The same, with Cascade painted in these plots.
pub fn rows_with_cascade_in(plots: [Int]) -> Trial {
  var trial = rows_with_a_standard()
  for at in plots { trial.field.paint(at, :variety(41)) }
  trial
}

pub const diagonal: List<Int> = [0, 11, 22, 33, 44]

// Every plot has a plant of one of forty varieties, and each run of twenty plots is a block.
pub fn planted_field(rows: Side, columns: Side) -> Field {
  var field = Field(rows, columns)
  for at in 0..field.plots.size {
    field.paint(at, :variety(at / 2 % 40 + 1))
    field.paint(at, :block(at / 20))
  }

  field
}

// The largest field, empty, in 48 blocks of 5 rows by 4 plots. The last five rows are wet.
pub fn largest_field() -> Field {
  var field = Field(30, 30)
  for at in 0..900 {
    field.paint(at, :block(at / 150 * 8 + at % 30 / 4))
    if at >= 750 { field.paint(at, :ground(:wet)) }
  }

  field
}

// A field as a breeder might first paint it, with each variety's plants together and each block a
// rectangle. It's likelier than a random one to have cut-off groups and constant neighbors.
pub fn clumped_trial(seed: u32) -> Trial {
  var rng = random.new(seed)
  var field = Field(rng.between(2, 6), rng.between(2, 6))
  (height, width, plants) = (rng.between(1, 3), rng.between(1, 3), rng.between(1, 3))
  (together, established) = (rng.between(1, 2), rng.float() * 0.6)
  for at in 0..field.plots.size {
    entry = at / (plants * together) * together + at % together + 1
    if rng.chance(0.85) { field.paint(at, :variety(entry)) }
    field.paint(at, :block(field.row_of(at) / height * 6 + field.column_of(at) / width))
    if rng.chance(0.1) { field.paint(at, :ground(:wet)) }
    if rng.chance(established) { field.paint(at, :established(true)) }
  }

  trial_on(field)
}

// A field of any size, with a track of ten plots, a wet corner and up to 25 blocks. About
// `fullness` of it is planted, in runs of up to three plants of a variety.
pub fn large_trial(seed: u32, rows: Side, columns: Side, fullness: F64) -> Trial {
  var rng = random.new(seed)
  var field = Field(rows, columns), entry = 1, at = 0
  while at < field.plots.size {
    plants = min(rng.between(1, 3), field.plots.size - at)
    if rng.chance(fullness) {
      for i in 0..plants { field.paint(at + i, :variety(entry)) }
      entry = entry % 200 + 1
    }

    at += plants
  }

  track = rng.below(columns)
  for it in 0..field.plots.size {
    (row, column) = (it / columns, it % columns)
    if rng.chance(0.97) {
      field.paint(it, :block(row * 5 / rows * 5 + column * 5 / columns))
    }

    if row + column < 7 { field.paint(it, :ground(:wet)) }
    if column == track and row < 10 { field.paint(it, :ground(:unusable)) }
    if rng.chance(0.15) { field.paint(it, :established(true)) }
  }

  trial_on(field)
}
