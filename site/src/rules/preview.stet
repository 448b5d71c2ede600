// What the breeder is shown of a fresh layout, before she accepts it.
import ./chains { linked_pairs }
import ./clearing { cleared, has_standard, movable_standards }
import ./figures { Figures }
import ./fresh { Draw, lay_out }
import ./plot { Entry }
import ./room { Room }
import ./trial { Trial }

pub data LeftOut { key entry: Entry, plants: Int }

pub data Preview {
  start: Trial,
  draw: Draw,
  leaves_standards: Bool,
  laid_out: Trial,
  now: Figures,
  after: Figures,
  left_in_place: Int,
  left_out: List<LeftOut>,
  passed_over: Int,
}

pub fn Preview.new(start: Trial, draw: Draw, leaves_standards: Bool) -> Preview {
  claim result.start == start and result.laid_out.varieties == start.varieties
  claim result.now.linked_pairs == linked_pairs(start.field.plots, start.entries())
  claim result.after.linked_pairs
    == linked_pairs(result.laid_out.field.plots, result.laid_out.entries())

  // The plants that it says are left in place are still there.
  claim every at, plot in start.field.plots {
    if result.leaves_standards and has_standard(start, plot) {
      result.laid_out.field.plots[at] == plot
    }
  }

  laid_out = Trial { ..start, field: lay_out(start, draw, leaves_standards: leaves_standards) }
  left_out = start.varieties
    .map(it => LeftOut { entry: it.entry, plants: it.plants - laid_out.field.plot_count(it.entry) })
    .filter(it => it.plants > 0)

  Preview {
    start,
    draw,
    leaves_standards,
    now: Figures(start),
    after: Figures(laid_out),
    laid_out,
    left_in_place: if leaves_standards { movable_standards(start) } else { 0 },
    left_out,
    passed_over: Room(cleared(start, leaves_standards: leaves_standards).field).passed_over.size,
  }
}
