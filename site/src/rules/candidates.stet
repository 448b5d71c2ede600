// Lists the swaps that might ease a problem, since it would take too long to survey every pair of
// plots. A bad guess costs only time, because each one is judged in full before it's suggested. But
// a swap may be ruled out here only if it's certain to do harm, or not to help.
import ./field { Swap }
import ./findings { Finding, Problem }
import ./plot { Block, Entry, Ground, max_blocks }
import ./reach { Reach }
import ./survey { Hazard, Survey, Tally }

// These limit a short search.
const swaps_per_plant = 24
const swaps_per_list = 48

// Linking two groups is worth more than any one variety's gain.
const link_worth = 10

pub fn likely_swaps(survey: Survey, finding: Finding, reach: Reach) -> List<Swap> {
  field = survey.field
  guesser = Guesser(survey, reach)
  if finding.problem is :missing_standard(entry) {
    return guesser.swaps_for_standard(entry, finding)
  }

  free = field.indexes_where(plot => plot.is_free())
  outward =
    guesser.swaps_between(finding.plots, free.filter(to => guesser.could_ease(finding.problem, to)))

  // A group is also linked if another variety moves to an empty plot in one of its blocks.
  :cut_off(group) = finding.problem else return outward
  blocks = Set.of(group.flat_map(entry => survey.tally(entry).blocks))
  outsiders = field.indexes_where(plot => plot.entry() is some(entry) and not group.has(entry))
  gaps =
    field.indexes_where(plot => not plot.is_planted() and plot.block is some(it) and blocks.has(it))
  outward + guesser.swaps_between(outsiders, gaps)
}

data Guess { cost: Int, distance: Int, from: Int, to: Int }
Guess is Ordered

type Guesser {
  survey: read Survey,
  reach: Reach,
  // One variety from each block, which tells what group the block belongs to.
  residents: Map<Block, Entry>,
  // There's one of these for each block.
  plantings: List<Planting>,
}

// How many plants a block has on each ground.
data Planting { wet: Int = 0, dry: Int = 0 }

fn Planting.plus(self, plants: Int, ground: Ground) -> Planting {
  if ground == :wet {
    Planting { ..self, wet: @wet + plants }
  } else {
    Planting { ..self, dry: @dry + plants }
  }
}

fn Planting.size(self) -> Int { @wet + @dry }

fn Planting.is_mixed(self) -> Bool { @wet > 0 and @dry > 0 }

fn Guesser.new(survey: Survey, reach: Reach) -> Guesser {
  var residents = Map<Block, Entry>(), plantings = List.filled(max_blocks, Planting {})
  for plot in survey.field.plots {
    block = plot.block else continue
    residents[block] = plot.entry() else continue
    plantings[block] = plantings[block].plus(1, plot.ground)
  }

  Guesser { survey, reach, residents, plantings }
}

// Either the standard comes into a block that lacks it, or such a block's only plant leaves.
fn Guesser.swaps_for_standard(self, entry: Entry, finding: Finding) -> List<Swap> {
  field = @survey.field
  tally = @survey.tally(entry)
  gaps = field.indexes_where(plot => plot.is_free() and not plot.is_planted())

  // It's no use to leave other plants without the standard.
  spare = tally.plots.filter(at => not is_last_in(tally, field.plots[at].block))
  alone = tally.plots.filter(at => @is_alone(at))
  strays = finding.plots.filter(at => @is_alone(at))
  @swaps_between(spare, finding.plots)
    + @swaps_between(alone, finding.plots.filter(at => not field.plots[at].is_planted()))
    + @swaps_between(strays, gaps.filter(at => not @is_in_empty_block(at)))
}

// Whether this plot has the only plant in its block.
fn Guesser.is_alone(self, at: Int) -> Bool {
  plot = @survey.field.plots[at]
  plot.is_planted() and plot.block is some(block) and @plantings[block].size() == 1
}

fn Guesser.is_in_empty_block(self, at: Int) -> Bool {
  @survey.field.plots[at].block is some(block) and @plantings[block].size() == 0
}

// The likeliest swaps come first, and among equals the shortest.
fn Guesser.swaps_between(self, sources: [Int], targets: [Int]) -> List<Swap> {
  var guesses = List<Guess>(), later_targets: List<Int> = targets
  for from in sources.sorted() {
    // A plot may be on both lists, and its swaps shouldn't come again from their other ends.
    later_targets.retain(to => to != from)
    own = @guesses_from(from, later_targets).sorted()
    guesses.extend(if @reach == :full { own } else { own.first_items(swaps_per_plant) })
  }

  guesses.sort()
  if @reach == :short { guesses.truncate(swaps_per_list) }
  guesses.map(guess => Swap { from: guess.from, to: guess.to })
}

fn Guesser.guesses_from(self, from: Int, targets: [Int]) -> List<Guess> {
  field = @survey.field
  var guesses = List<Guess>()
  for to in targets {
    if not field.allows(Swap { from, to }) or @would_mix(from, to) { continue }
    if @would_outrun_a_standard(from, to) { continue }
    there = @worth_of_move(from, to) else continue
    back = @worth_of_move(to, from) else continue
    guesses.push(Guess { cost: -(there + back), distance: field.distance(from, to), from, to })
  }

  guesses
}

// Only a move to an empty plot changes which ground has plants.
fn Guesser.would_mix(self, from: Int, to: Int) -> Bool {
  (left, joined) = (@survey.field.plots[from], @survey.field.plots[to])
  if joined.is_planted() { return false }
  before = @plantings[joined.block else return false]
  staying = if left.block == joined.block { before.plus(-1, left.ground) } else { before }
  staying.plus(1, joined.ground).is_mixed() and not before.is_mixed()
}

// A move that makes one more block with plants harms each standard that doesn't gain a block by it.
fn Guesser.would_outrun_a_standard(self, from: Int, to: Int) -> Bool {
  if not @is_in_empty_block(to) or @is_alone(from) { return false }
  left = @survey.field.plots[from]
  @survey.standards.any(entry => {
    tally = @survey.tally(entry)
    not tally.plots.is_empty() and (left.entry() != entry or is_last_in(tally, left.block))
  })
}

fn Guesser.could_ease(self, problem: Problem, to: Int) -> Bool {
  match problem {
    :cut_off(group) => @is_in_another_group(to, group[0])
    :unblocked => @survey.field.plots[to].block is not none
    :crowded(_, hazard) => not @survey.is_exposed(to, hazard)
    :missing_standard(_) | :same_neighbor(_, _) => true
    :unplanted(_) | :mixed_block(_) | :overplanted(_) => false
  }
}

fn Guesser.is_in_another_group(self, at: Int, entry: Entry) -> Bool {
  block = @survey.field.plots[at].block else return false
  resident = @residents.get(block) else return false
  not @survey.groups.are_comparable(resident, entry)
}

// What the plant at `from` stands to gain by moving. It's none if it would plainly be worse off.
fn Guesser.worth_of_move(self, from: Int, to: Int) -> Int? {
  plots = @survey.field.plots
  tally = @survey.tally(plots[from].entry() else return 0)
  var worth = try worth_of_blocks(tally, plots[from].block, plots[to].block)
  for hazard in Hazard.all {
    exposure = tally.exposure(hazard)
    (was, will_be) = (@survey.is_exposed(from, hazard), @survey.is_exposed(to, hazard))
    if will_be and not was and exposure.count >= exposure.fair { return none }
    if was and not will_be and exposure.excess() > 0 { worth += 1 }
  }

  // A variety can only link two groups if it leaves a plant behind in its own.
  left_in_blocks = tally.blocks.size - Int(plots[from].block is not none)
  if left_in_blocks > 0 and @is_in_another_group(to, tally.entry) { worth += link_worth }
  worth
}

fn worth_of_blocks(tally: Tally, leaves: Block?, joins: Block?) -> Int? {
  if leaves == joins { return 0 }
  new_block = try joins
  if leaves is none { return 1 }
  if is_last_in(tally, leaves) and tally.blocks.has(new_block) { none } else { 0 }
}

fn is_last_in(tally: Tally, block: Block?) -> Bool { tally.blocks.count(it => it == block) == 1 }
