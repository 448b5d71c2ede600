// Clears the map for a fresh layout, which decides the plants that stay.
import ./field { Field, keeps_ground }
import ./plot { Entry, Plot }
import ./trial { Trial }

pub spec fn established_count(field: Field, entry: Entry) -> Int {
  field.plots.count(plot => plot.is_established() and plot.entry() == entry)
}

pub spec fn has_standard(trial: Trial, plot: Plot) -> Bool {
  any variety in trial.varieties { variety.is_standard and plot.entry() == variety.entry }
}

// How many plants stay only if standards are left in place.
pub fn movable_standards(trial: Trial) -> Int {
  claim result
    == trial.field.plots.count(plot => has_standard(trial, plot) and not plot.is_established())

  standards = trial.standards()
  trial.field.plots.count(plot => {
    plot.plant is some(plant) and standards.has(plant.entry) and not plant.is_established
  })
}

// The trial with only the plants that stay on the map.
pub fn cleared(trial: Trial, leaves_standards: Bool = false) -> Trial {
  claim result.varieties == trial.varieties and keeps_ground(trial.field, result.field)
  claim every at, plot in trial.field.plots {
    stays = plot.is_established() or (leaves_standards and has_standard(trial, plot))
    result.field.plots[at].plant == if stays { plot.plant } else { none }
  }

  claim every entry: Entry {
    result.field.plot_count(entry)
      == if leaves_standards and trial.standards().has(entry) {
        trial.field.plot_count(entry)
      } else {
        established_count(trial.field, entry)
      }
  }

  left: List<Entry> = if leaves_standards { trial.standards() } else { [] }
  plots = trial.field.plots.map(plot => {
    if plot.entry() is some(entry) and left.has(entry) {
      plot
    } else {
      plot.painted(:variety(none))
    }
  })

  Trial { ..trial, field: Field { ..trial.field, plots } }
}
