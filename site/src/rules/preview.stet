// What the breeder is shown of a fresh layout, before she accepts it.
import ./chains { linked_pairs }
import ./figures { Figures }
import ./fresh { Draw, lay_out }
import ./plot { Entry }
import ./room { Room, cleared }
import ./trial { Trial }

pub data LeftOut { key entry: Entry, plants: Int }

pub data Preview {
  start: Trial,
  draw: Draw,
  laid_out: Trial,
  now: Figures,
  after: Figures,
  left_out: List<LeftOut>,
  passed_over: Int,
}

pub fn Preview.new(start: Trial, draw: Draw) -> Preview {
  claim result.start == start and result.laid_out.varieties == start.varieties
  claim result.now.linked_pairs == linked_pairs(start.field.plots, start.entries())
  claim result.after.linked_pairs
    == linked_pairs(result.laid_out.field.plots, result.laid_out.entries())

  laid_out = Trial { ..start, field: lay_out(start, draw) }
  left_out = start.varieties
    .map(it => LeftOut { entry: it.entry, plants: it.plants - laid_out.field.plot_count(it.entry) })
    .filter(it => it.plants > 0)

  Preview {
    start,
    draw,
    now: Figures(start),
    after: Figures(laid_out),
    laid_out,
    left_out,
    passed_over: Room(cleared(start).field).passed_over.size,
  }
}
