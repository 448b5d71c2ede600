// What the pointer or the keyboard is doing on the map. Nothing is saved until it lets go.
import widgets/toasts
import ../rules/field { Field, Swap }
import ../rules/stroke { Cell, Sight, Stroke, whole_map }
import ../rules/swaps { after_swaps }
import ../rules/trial { Trial }
import ./saved
import ./tools

type Gesture = idle | painting(Stroke) | carrying(from: Int)

// What works the map: the keyboard, or one mouse, pen or finger.
pub type Hand = keys | pointer(id: Int)

var begun = Gesture.idle
var begun_on: Trial? = none
var cursor: Cell? = none
var pressing = Set<Hand>()

// A gesture is void if the trial changes under it, as it does by Undo or from another tab.
live gesture: Gesture = if @begun_on == saved.trial { @begun } else { :idle }

// The field as it would be if the gesture ended now.
pub live preview = match @gesture {
  :painting(stroke) => stroke.painted_on(saved.trial.field)
  else => saved.trial.field
}

pub live cursor_plot: Int? = @cursor?.plot_in(saved.trial.field)

pub live carried_from: Int? = if @gesture is :carrying(from) and tools.tool == :move {
  from
} else {
  none
}

pub fn change_tool(tool: tools.Tool) {
  cancel()
  tools.choose_tool(tool)
}

// While one hand is pressing, no other can move the cursor.
fn may_steer(hand: Hand) -> Bool { @pressing.is_empty() or @pressing.has(hand) }

pub fn point_at(hand: Hand, cell: Cell, sight: Sight) {
  if @cursor == cell or not may_steer(hand) { return }
  @cursor = cell
  if edit @begun is :painting(stroke) { stroke.extend(cell, sight) }
}

pub fn point_away(hand: Hand) {
  if may_steer(hand) { @cursor = none }
}

pub fn step_cursor(down: Int, across: Int) {
  field = saved.trial.field
  from = @cursor else return point_at(:keys, Cell { row: 0, column: 0 }, whole_map)
  to = Cell {
    row: (from.row + down).clamp(0, field.rows - 1),
    column: (from.column + across).clamp(0, field.columns - 1),
  }

  point_at(:keys, to, whole_map)
}

pub fn press(hand: Hand, sight: Sight) {
  @pressing.add(hand)

  // A second press is usually a second finger, which is trying to pinch or scroll.
  if @pressing.size > 1 or @gesture is :painting(_) { return cancel() }

  cell = @cursor else return
  at = @cursor_plot else return
  plot = saved.trial.field.plots[at]
  if tools.tool == :look { return tools.choose_variety(plot.entry()) }
  if tools.tool == :move { return pick_up(at) }

  brush = tools.brush_from(plot) else return toasts.show("Pick a variety to plant first.")
  begin(:painting(Stroke(brush, cell, sight)))
}

pub fn release(hand: Hand) {
  if not @pressing.swap_remove(hand) { return }
  if copy @gesture is :painting(stroke) { finish_stroke(stroke) }
  if @carried_from is some(from) and @cursor_plot is some(to) {
    // After a click, the plant stays in hand until the next one.
    if to == from { return }
    put_down(Swap { from, to })
  }

  cancel()
}

pub fn cancel() { @begun = :idle }

// For when the map loses the focus or a touch, and so may never hear a hand let go.
pub fn reset() {
  cancel()
  @cursor = none
  @pressing.clear()
}

fn begin(take started: Gesture) {
  @begun = started
  @begun_on = saved.trial
}

fn finish_stroke(stroke: Stroke) {
  field = saved.trial.field
  would_uproot = stroke.brush is :variety(_) | :ground(:unusable)
  if would_uproot and stroke.plots_in(field).any(at => field.plots[at].is_established()) {
    explain_established()
  }

  save(stroke.painted_on(field))
}

fn pick_up(at: Int) {
  if @carried_from == at { return cancel() }
  if @carried_from is not none { return }

  plot = saved.trial.field.plots[at]
  if plot.is_established() { return explain_established() }
  if plot.is_planted() { begin(:carrying(at)) }
}

fn put_down(swap: Swap) {
  target = saved.trial.field.plots[swap.to]
  if target.is_established() { return explain_established() }
  if target.ground == :unusable { return toasts.show("Nothing can grow on unusable ground.") }
  save(after_swaps(saved.trial.field, [swap]))
}

fn save(field: Field) {
  if copy @begun_on is some(seen) { saved.replace_field(seen, field) }
}

fn explain_established() {
  toasts.show("Established plants stay put. Unmark one with the Establish tool to change it.")
}
