// Clears the map for a fresh layout. This is the one place that decides which plants stay.
import ./field { Field, keeps_ground }
import ./plot { Entry, Plot }
import ./trial { Trial }

pub type Staying = established | established_and_standards

// `trial` is as the breeder has it, and `cleared` has only the plants that stay on its map.
pub type Clearing {
  pub readonly trial: Trial,
  pub readonly staying: Staying,
  pub readonly cleared: Trial,
}
  claim @cleared.varieties == @trial.varieties and keeps_ground(@trial.field, @cleared.field)
  claim every at, plot in @trial.field.plots {
    stays = plot.is_established()
      or (@staying == :established_and_standards and has_standard(@trial, plot))
    @cleared.field.plots[at].plant == if stays { plot.plant } else { none }
  }
  claim every entry: Entry {
    @cleared.field.plot_count(entry)
      == if @staying == :established_and_standards and @trial.standards().has(entry) {
        @trial.field.plot_count(entry)
      } else {
        established_count(@trial.field, entry)
      }
  }

pub fn Clearing.new(trial: Trial, staying: Staying = :established) -> Clearing {
  claim result.trial == trial and result.staying == staying

  left: List<Entry> = if staying == :established_and_standards { trial.standards() } else { [] }
  plots = trial.field.plots.map(plot => {
    if plot.entry() is some(entry) and left.has(entry) {
      plot
    } else {
      plot.painted(:variety(none))  // This leaves an established plant alone.
    }
  })

  Clearing { trial, staying, cleared: Trial { ..trial, field: Field { ..trial.field, plots } } }
}

// How many plants stay only if standards are left in place.
pub fn movable_standards(trial: Trial) -> Int {
  claim result
    == trial.field.plots.count(plot => has_standard(trial, plot) and not plot.is_established())

  standards = trial.standards()
  trial.field.plots.count(plot => {
    plot.plant is some(plant) and standards.has(plant.entry) and not plant.is_established
  })
}

pub spec fn established_count(field: Field, entry: Entry) -> Int {
  field.plots.count(plot => plot.is_established() and plot.entry() == entry)
}

pub spec fn has_standard(trial: Trial, plot: Plot) -> Bool {
  any variety in trial.varieties { variety.is_standard and plot.entry() == variety.entry }
}
