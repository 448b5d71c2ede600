// A slow, plain reading of README.md's rules for a fresh layout. It shares only types with the code
// that it checks, and calls none of its functions.
import ./field { Field }
import ./plot { Plot }
import ./trial { Trial, Variety }

fn is_rooted(plot: Plot) -> Bool { plot.plant?.is_established == true }

pub fn usable_plots(field: Field) -> List<Int> {
  var usable = List<Int>()
  for at, plot in field.plots {
    if plot.block is none or is_rooted(plot) { continue }
    block = field.plots.filter(it => it.block == plot.block)
    rooted = block.filter(is_rooted)
    same = block.count(it => it.ground == plot.ground)
    is_commoner = same * 2 > block.size or (same * 2 == block.size and plot.ground == :dry)
    if rooted.any(it => it.ground == plot.ground) or (rooted.is_empty() and is_commoner) {
      usable.push(at)
    }
  }

  usable
}

fn plots_with(plots: [Plot], variety: Variety) -> Int {
  plots.count(it => it.plant?.entry == variety.entry)
}

// Whether plots could have been given out one at a time, by the rules, to end as they have. It
// breaks each tie in favor of a variety that has yet to reach its final count.
pub fn is_fairly_shared(trial: Trial, after: Field) -> Bool {
  blocks = Set.of(trial.field.plots.filter_map(it => it.block)).size
  rooted = trial.field.plots.filter(is_rooted)
  var given = Map.of(trial.varieties, it => (it.entry, plots_with(rooted, it)))
  for _ in usable_plots(trial.field) {
    waiting = trial.varieties.filter(it => given[it.entry] < it.plants)
    var stage = waiting.filter(it => given[it.entry] == 0)
    if stage.is_empty() {
      stage = waiting.filter(it => it.is_standard and given[it.entry] < blocks)
    }

    if stage.is_empty() { stage = copy waiting }
    fewest = stage.map(it => given[it.entry]).min() else break
    next =
      stage.first_where(it => given[it.entry] == fewest and fewest < plots_with(after.plots, it))
    given[next?.entry else return false] += 1
  }

  trial.varieties.all(it => given[it.entry] == plots_with(after.plots, it))
}
