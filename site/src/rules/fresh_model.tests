// A slow, plain reading of README.md's rules for a fresh layout. It shares only types with the code
// that it checks, and calls none of its functions.
import ./field { Field }
import ./plot { Block, Plot }
import ./trial { Trial, Variety }

fn is_rooted(plot: Plot) -> Bool { plot.plant?.is_established == true }

pub fn stays(trial: Trial, plot: Plot, leaves_standards: Bool) -> Bool {
  is_standard = trial.varieties.any(it => it.is_standard and it.entry == plot.plant?.entry)
  is_rooted(plot) or (leaves_standards and is_standard)
}

fn staying(trial: Trial, leaves_standards: Bool) -> List<Plot> {
  trial.field.plots.filter(it => stays(trial, it, leaves_standards))
}

fn grounds_in(plots: [Plot], block: Block) -> Int {
  Set.of(plots.filter(it => it.block == block).map(it => it.ground)).size
}

// Whether these plants mix a block that the established ones among them don't.
fn mix_a_block(plots: [Plot]) -> Bool {
  plots
    .filter_map(it => it.block)
    .any(block => grounds_in(plots, block) == 2 and grounds_in(plots.filter(is_rooted), block) < 2)
}

pub fn usable_plots(trial: Trial, leaves_standards: Bool) -> List<Int> {
  kept = staying(trial, leaves_standards)
  usual_plots(trial.field).filter(at => {
    plot = Plot { ..trial.field.plots[at], plant: none }
    not stays(trial, trial.field.plots[at], leaves_standards) and not mix_a_block(kept + [plot])
  })
}

pub fn can_be_laid_out(trial: Trial, leaves_standards: Bool) -> Bool {
  kept = staying(trial, leaves_standards)
  has_extra_plots = kept.any(plot => {
    not is_rooted(plot)
      and trial.varieties.any(
        it => it.entry == plot.plant?.entry and plots_with(kept, it) > it.plants
      )
  })

  trial.varieties.any(it => plots_with(kept, it) < it.plants)
    and not usable_plots(trial, leaves_standards).is_empty()
    and not mix_a_block(kept)
    and not has_extra_plots
}

fn usual_plots(field: Field) -> List<Int> {
  var usable = List<Int>()
  for at, plot in field.plots {
    if plot.block is none or is_rooted(plot) { continue }
    block = field.plots.filter(it => it.block == plot.block)
    rooted = block.filter(is_rooted)
    same = block.count(it => it.ground == plot.ground)
    is_commoner = same * 2 > block.size or (same * 2 == block.size and plot.ground == :dry)
    if rooted.any(it => it.ground == plot.ground) or (rooted.is_empty() and is_commoner) {
      usable.push(at)
    }
  }

  usable
}

fn plots_with(plots: [Plot], variety: Variety) -> Int {
  plots.count(it => it.plant?.entry == variety.entry)
}

// Whether plots could have been given out one at a time, by the rules, to end as they have. It
// breaks each tie in favor of a variety that has yet to reach its final count.
pub fn is_fairly_shared(trial: Trial, after: Field, leaves_standards: Bool) -> Bool {
  blocks = Set.of(trial.field.plots.filter_map(it => it.block)).size
  kept = staying(trial, leaves_standards)
  var given = Map.of(trial.varieties, it => (it.entry, plots_with(kept, it)))
  for _ in usable_plots(trial, leaves_standards) {
    waiting = trial.varieties.filter(it => given[it.entry] < it.plants)
    var stage = waiting.filter(it => given[it.entry] == 0)
    if stage.is_empty() {
      stage = waiting.filter(it => it.is_standard and given[it.entry] < blocks)
    }

    if stage.is_empty() { stage = copy waiting }
    fewest = stage.map(it => given[it.entry]).min() else break
    next =
      stage.first_where(it => given[it.entry] == fewest and fewest < plots_with(after.plots, it))
    given[next?.entry else return false] += 1
  }

  trial.varieties.all(it => given[it.entry] == plots_with(after.plots, it))
}
