// The map of the field, which is painted with a pointer or the keyboard.
import ../rules/plot { block_name }
import ../rules/stroke { whole_map }
import ../rules/trial { Trial }
import ../state/gesture
import ../state/saved
import ../state/tools
import ./geometry { map_height, map_width }
import ./layers { Blocks, Plots, Rulers }
import ./marks { Outline, Spotlight, Tie }
import ./pointer { PointerPlace }

// The children are marks to draw over the field.
pub view FieldMap(children: view()) {
  live field = gesture.preview

  <div class="meadow">
    <svg
      id="map"
      class.painting={tools.tool != :look}
      viewBox="0 0 {map_width(@field)} {map_height(@field)}"
      style.--width={map_width(@field)}
      style.--height={map_height(@field)}
      role="application"
      aria-label="Field map"
      aria-describedby="readout"
      tabindex="0"
      on.pointerdown={
        place = PointerPlace(@field, event)
        follow(:pointer(event.id), place)
        if event.button == 0 { gesture.press(:pointer(event.id), place.sight) }
      }
      on.pointermove={follow(:pointer(event.id), PointerPlace(@field, event))}
      on.pointerup={gesture.release(:pointer(event.id))}
      on.pointercancel={gesture.reset()}
      on.pointerleave={if not event.touch { gesture.point_away(:pointer(event.id)) }}
      on.keydown={press_key(event)}
      on.keyup={if event.key is " " | "Enter" { gesture.release(:keys) }}
      on.blur={gesture.reset()}
    >
      <Rulers field={@field}/>
      <Plots field={@field} standards={saved.standards}/>
      <Blocks field={@field}>children()</Blocks>
      if tools.entry is some(entry) {
        plots = @field.indexes_where(plot => plot.entry() == entry)
        if tools.tool == :look { <Spotlight field={@field} plots={plots}/> }
        <Outline field={@field} plots={plots} tone={:chosen}/>
      }
      if gesture.carried_from is some(from) {
        <Outline field={@field} plots={[from]} tone={:chosen}/>
        if gesture.cursor_plot is some(to) and to != from {
          <Tie field={@field} from={from} to={to}/>
        }
      }
      if gesture.cursor_plot is some(at) { <Outline field={@field} plots={[at]} tone={:cursor}/> }
    </svg>
  </div>
  <p id="readout" class="readout" aria-live="polite">
    if gesture.cursor_plot is some(at) {
      {describe(saved.trial, at)}
    } else {
      <span class="muted">"Point at a plot to read it, or use the arrow keys and Space."</span>
    }
  </p>
}

fn follow(hand: gesture.Hand, place: PointerPlace) {
  gesture.point_at(hand, place.cell, place.sight)
  if not place.is_on_map { gesture.point_away(hand) }
}

// Space stands in for the pointer's button, so holding it down while moving makes a drag.
fn press_key(event: KeyEvent) {
  match event.key {
    "ArrowUp" => step(-1, 0)
    "ArrowDown" => step(1, 0)
    "ArrowLeft" => step(0, -1)
    "ArrowRight" => step(0, 1)
    " " | "Enter" => if not event.repeat { gesture.press(:keys, whole_map) }
    "Escape" => gesture.cancel()
    else => return
  }

  event.prevent_default()
}

fn step(down: Int, across: Int) {
  gesture.step_cursor(down, across)
  if gesture.cursor_plot is some(at) { Window.scroll_into_view("plot-{at}") }
}

fn describe(trial: Trial, at: Int) -> Text {
  plot = trial.field.plots[at]
  address = trial.field.address(at)
  if plot.ground == :unusable { return "Unusable ground · {address}" }

  what = if plot.entry() is some(entry) { trial.name_of(entry) } else { "Empty" }
  block = if plot.block is some(it) { "block {block_name(it)}" } else { "no block" }
  var facts: List<Text> = [what, address, block]
  if plot.ground == :wet { facts.push("wet") }
  if trial.field.is_edge(at) { facts.push("edge") }
  if plot.is_established() { facts.push("established") }
  if plot.entry() is some(entry) and trial.standards().has(entry) { facts.push("standard") }
  facts.join(" · ")
}
