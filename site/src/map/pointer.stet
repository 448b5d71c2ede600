// Works out where a pointer is on the map, and which plots the browser is showing.
import browser
import ../rules/field { Field }
import ../rules/stroke { Area, Cell, Sight }
import ./geometry { cell_at }

// A pointer that's held down is followed even where the map is hidden, and then isn't `is_on_map`.
pub data PointerPlace { cell: Cell, sight: Sight, is_on_map: Bool }

// In pixels from the window's top left corner.
data Box { left: F64, top: F64, right: F64, bottom: F64 }

// Where the browser has put the whole map, the frame that it shows through, and any notices.
data Screen { map: Box, frame: Box, notices: List<Box> }

// Less of a plot than this, in pixels, can't be seen.
const hair = 0.5

pub fn PointerPlace.new(field: Field, pointer: PointerEvent) -> PointerPlace {
  (x, y) = (pointer.client_x, pointer.client_y)
  screen = measure_screen()
  PointerPlace {
    cell: screen.cell_pointed_at(field, x, y),
    sight: screen.sight_of(field),
    is_on_map: screen.shows_map_at(x, y),
  }
}

fn Screen.cell_pointed_at(self, field: Field, x: F64, y: F64) -> Cell {
  shown = @area_shown(field)
  var cell = @map.cell_under(field, x, y)

  // Over the hidden part of a plot that's partly in sight, the pointer has already left that plot.
  if y < @frame.top { cell.row = min(cell.row, shown.first.row - 1) }
  if y > @frame.bottom { cell.row = max(cell.row, shown.last.row + 1) }
  if x < @frame.left { cell.column = min(cell.column, shown.first.column - 1) }
  if x > @frame.right { cell.column = max(cell.column, shown.last.column + 1) }
  cell
}

fn Screen.shows_map_at(self, x: F64, y: F64) -> Bool {
  @frame.has(x, y) and not @notices.any(it => it.has(x, y))
}

fn Screen.sight_of(self, field: Field) -> Sight {
  Sight { shown: @area_shown(field), covered: @notices.map(it => @area_covered(field, it)) }
}

fn Screen.area_shown(self, field: Field) -> Area {
  Area {
    first: @map.cell_under(field, @frame.left + hair, @frame.top + hair),
    last: @map.cell_under(field, @frame.right - hair, @frame.bottom - hair),
  }
}

// A notice covers the plots of which nothing shows round it.
fn Screen.area_covered(self, field: Field, notice: Box) -> Area {
  before = @map.cell_under(field, notice.left - hair, notice.top - hair)
  after = @map.cell_under(field, notice.right + hair, notice.bottom + hair)
  Area {
    first: Cell {
      row: before.row + if notice.top > @frame.top { 1 } else { 0 },
      column: before.column + if notice.left > @frame.left { 1 } else { 0 },
    },
    last: Cell {
      row: after.row - if notice.bottom < @frame.bottom { 1 } else { 0 },
      column: after.column - if notice.right < @frame.right { 1 } else { 0 },
    },
  }
}

fn measure_screen() -> Screen {
  Screen {
    map: box_of(document.element("#map")),
    frame: frame_of_map(),
    notices: document.query_selector_all(".toast").map(it => box_of(it)),
  }
}

// The part of the meadow that's in the window, without its scroll bars.
fn frame_of_map() -> Box {
  meadow = document.element("div.meadow")
  box = box_of(meadow)
  bar_width = F64(meadow.offset_width - meadow.client_width)
  bar_height = F64(meadow.offset_height - meadow.client_height)
  viewport = window.visual_viewport else panic("a page that's showing has a viewport")
  Box {
    left: max(box.left, viewport.offset_left),
    top: max(box.top, viewport.offset_top),
    right: min(box.right - bar_width, viewport.offset_left + viewport.width),
    bottom: min(box.bottom - bar_height, viewport.offset_top + viewport.height),
  }
}

fn box_of(element: browser.Element) -> Box {
  rect = element.get_bounding_client_rect()
  Box { left: rect.left, top: rect.top, right: rect.right, bottom: rect.bottom }
}

fn Box.has(self, x: F64, y: F64) -> Bool { @left <= x <= @right and @top <= y <= @bottom }

// This box is the whole map's.
fn Box.cell_under(self, field: Field, x: F64, y: F64) -> Cell {
  cell_at(field, (x - @left) / (@right - @left), (y - @top) / (@bottom - @top))
}
