// What the breeder is shown of a fresh layout, before she accepts it.
import ./chains { linked_pairs }
import ./clearing { Clearing, Staying, has_standard, movable_standards }
import ./figures { Figures }
import ./fresh { Draw, lay_out }
import ./plot { Entry }
import ./room { Room }
import ./trial { Trial }

pub data LeftOut { key entry: Entry, plants: Int }

pub data Preview {
  start: Trial,
  draw: Draw,
  staying: Staying,
  laid_out: Trial,
  now: Figures,
  after: Figures,
  left_in_place: Int,
  left_out: List<LeftOut>,
  passed_over: Int,
}

pub fn Preview.new(clearing: Clearing, draw: Draw) -> Preview {
  spec trial = clearing.trial
  claim result.start == trial and result.laid_out.varieties == trial.varieties
  claim result.now.linked_pairs == linked_pairs(trial.field.plots, trial.entries())
  claim result.after.linked_pairs
    == linked_pairs(result.laid_out.field.plots, result.laid_out.entries())

  // The plants that it says are left in place are still there.
  claim every at, plot in trial.field.plots {
    if result.staying == :established_and_standards and has_standard(trial, plot) {
      result.laid_out.field.plots[at] == plot
    }
  }

  start = clearing.trial
  laid_out = Trial { ..start, field: lay_out(clearing, draw) }
  left_out = start.varieties
    .map(it => LeftOut { entry: it.entry, plants: it.plants - laid_out.field.plot_count(it.entry) })
    .filter(it => it.plants > 0)

  Preview {
    start,
    draw,
    staying: clearing.staying,
    now: Figures(start),
    after: Figures(laid_out),
    laid_out,
    left_in_place: movable_standards(clearing.cleared),
    left_out,
    passed_over: Room(clearing.cleared.field).passed_over.size,
  }
}

pub fn Preview.is_of(self, clearing: Clearing, draw: Draw) -> Bool {
  @start == clearing.trial and @staying == clearing.staying and @draw == draw
}
