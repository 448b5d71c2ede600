// Guesses which swaps might ease a problem, since it would take too long to survey them all. A bad
// guess costs only time, because each one is judged in full before it's suggested.
import ./field { Swap }
import ./findings { Finding, Problem }
import ./plot { Block, Entry }
import ./survey { Hazard, Survey, Tally }

const swaps_per_plant = 24
const shortlist_size = 48

// Linking two groups is worth more than any one variety's gain.
const link_worth = 10

// The likeliest swaps come first, and among equals the shortest.
pub fn likely_swaps(survey: Survey, finding: Finding) -> List<Swap> {
  guesser = Guesser { survey, residents: residents_of(survey) }
  var guesses = List<Guess>()
  for from in finding.plots {
    guesses.extend(
      guesser.guesses_from(from, finding.problem).sorted().first_items(swaps_per_plant)
    )
  }

  guesses.sorted().first_items(shortlist_size).map(guess => Swap { from: guess.from, to: guess.to })
}

data Guess { cost: Int, distance: Int, from: Int, to: Int }
Guess is Ordered

// `residents` has one variety from each block, which tells what group the block belongs to.
type Guesser { survey: read Survey, residents: Map<Block, Entry> }

fn residents_of(survey: Survey) -> Map<Block, Entry> {
  var residents = Map<Block, Entry>()
  for entry, tally in survey.tallies {
    for block in tally.blocks { residents[block] = entry }
  }

  residents
}

fn Guesser.guesses_from(self, from: Int, problem: Problem) -> List<Guess> {
  field = @survey.field
  var guesses = List<Guess>()
  for to in 0..field.plots.size {
    if not field.allows(Swap { from, to }) or not @could_ease(problem, to) { continue }
    there = @worth_of_move(from, to) else continue
    back = @worth_of_move(to, from) else continue
    guesses.push(Guess { cost: -(there + back), distance: field.distance(from, to), from, to })
  }

  guesses
}

fn Guesser.could_ease(self, problem: Problem, to: Int) -> Bool {
  match problem {
    :cut_off(group) => @is_in_another_group(to, group[0])
    :unblocked => @survey.field.plots[to].block is not none
    :crowded(_, hazard) => not @survey.is_exposed(to, hazard)
    :same_neighbor(_, _) => true
    :unplanted(_) | :mixed_block(_) | :overplanted(_) => false
  }
}

fn Guesser.is_in_another_group(self, at: Int, entry: Entry) -> Bool {
  block = @survey.field.plots[at].block else return false
  resident = @residents.get(block) else return false
  not @survey.groups.are_comparable(resident, entry)
}

// What the plant at `from` stands to gain by moving. It's none if it would plainly be worse off.
fn Guesser.worth_of_move(self, from: Int, to: Int) -> Int? {
  plots = @survey.field.plots
  tally = @survey.tally(plots[from].entry() else return 0)
  var worth = try worth_of_blocks(tally, plots[from].block, plots[to].block)
  for hazard in Hazard.all {
    exposure = tally.exposure(hazard)
    (was, will_be) = (@survey.is_exposed(from, hazard), @survey.is_exposed(to, hazard))
    if will_be and not was and exposure.count >= exposure.fair { return none }
    if was and not will_be and exposure.excess() > 0 { worth += 1 }
  }

  // A variety can only link two groups if it leaves a plant behind in its own.
  left_in_blocks = tally.blocks.size - Int(plots[from].block is not none)
  if left_in_blocks > 0 and @is_in_another_group(to, tally.entry) { worth += link_worth }
  worth
}

fn worth_of_blocks(tally: Tally, leaves: Block?, joins: Block?) -> Int? {
  if leaves == joins { return 0 }
  new_block = try joins
  old_block = leaves else return 1
  is_last_there = tally.blocks.count(block => block == old_block) == 1
  if is_last_there and tally.blocks.has(new_block) { none } else { 0 }
}
