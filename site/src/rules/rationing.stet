// Decides which plants get a plot in a fresh layout, since there may not be room for them all.
import random { Rng }
import ./placing { Spare, spare_plants }
import ./plot { Entry }
import ./trial { Trial }

// Picks as many of the spare plants as there are plots for. The trial has been cleared.
pub fn ration(trial: Trial, plots: Size, edit rng: Rng) -> List<Entry> {
  claim every variety in trial.varieties {
    result.count(entry => entry == variety.entry)
      <= max(0, variety.plants - trial.field.plot_count(variety.entry))
  }

  blocks = Set.of(trial.field.plots.filter_map(plot => plot.block)).size
  standards = Set.of(trial.standards())
  var spares = spare_plants(trial)
  rng.shuffle(edit spares)
  spares.sort_by(it => (Int(stage_of(it, standards.has(it.entry), blocks)), it.nth))
  spares.first_items(plots).map(spare => spare.entry)
}

// If room runs out, plots are given out in this order.
type Stage = first_plot | standard | anyone

fn stage_of(spare: Spare, is_standard: Bool, blocks: Int) -> Stage {
  if spare.nth == 0 { return :first_plot }
  if is_standard and spare.nth < blocks { :standard } else { :anyone }
}
