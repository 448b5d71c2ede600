// Finds plots for the plants that aren't on the map yet.
import random
import ./dealing { are_empty, deal }
import ./field { Field }
import ./plot { Entry }
import ./trial { Trial }

// Only a plot in a block is any use for comparing.
pub fn open_plots(field: Field) -> List<Int> {
  claim are_empty(field, result)

  field.indexes_where(plot => plot.block is not none and not plot.is_planted())
}

// A plant that has no plot. It's the `nth` of its variety, counting those that have.
pub data Spare { entry: Entry, nth: Int }

pub fn spare_plants(trial: Trial) -> List<Spare> {
  claim every variety in trial.varieties {
    result.count(spare => spare.entry == variety.entry)
      == max(0, variety.plants - trial.field.plot_count(variety.entry))
  }

  var spares = List<Spare>()
  for done, variety in trial.varieties {
    invariant every i, it in trial.varieties {
      spares.count(spare => spare.entry == it.entry)
        == if i < done { max(0, it.plants - trial.field.plot_count(it.entry)) } else { 0 }
    }

    spec before = spares
    placed = trial.field.plot_count(variety.entry)
    for nth in placed..variety.plants {
      invariant every entry: Entry {
        spares.count(spare => spare.entry == entry)
          == before.count(spare => spare.entry == entry)
            + if entry == variety.entry { nth - placed } else { 0 }
      }

      spares.push(Spare { entry: variety.entry, nth })
    }
  }

  spares
}

// Scatters the spare plants at random, but puts each in a block that has the fewest of its variety.
pub fn place_spares(trial: Trial, seed: u32) -> Field {
  claim keeps_plants(trial.field, result)

  var rng = random.new(seed)
  var open = open_plots(trial.field), spares = spare_plants(trial)
  rng.shuffle(edit open)
  rng.shuffle(edit spares)

  // If room runs out, no variety gets a second plot while another has none.
  spares.sort_by(spare => spare.nth)
  deal(trial.field, open, spares.first_items(open.size).map(spare => spare.entry))
}

spec fn keeps_plants(before: Field, after: Field) -> Bool {
  after.plots.size == before.plots.size
    and every at, plot in before.plots { plot.plant is none or after.plots[at] == plot }
}
