// Drops the second half of a double click or tap whose first half closed a dialog, a menu or a
// notice, since it wasn't aimed at what was behind.
import browser

const covers = "dialog, [popover], .toast"
const longest_gap = 500ms

// In pixels. A finger never lands twice in quite the same place.
const farthest_slip = 32.0

data Press { cover: browser.Element, event: browser.PointerEvent }

var first_half: Press? = none
var is_dropping = false

// These listeners capture, so they hear an event before anything on the page does.
pub fn drop_second_halves() {
  document.on_pointerdown(event => start_press(event), capture: true)
  document.on_mousedown(event => drop_if_unwanted(event), capture: true)
  document.on_pointerup(event => end_press(event), capture: true)

  // A click that's made by a key has no count.
  document.on_click(event => if event.detail > 0 { drop_if_unwanted(event) }, capture: true)
}

fn start_press(event: browser.PointerEvent) {
  @is_dropping = is_second_half(event)
  if not @is_dropping { @first_half = none }
  drop_if_unwanted(event)
}

fn is_second_half(event: browser.PointerEvent) -> Bool {
  first = @first_half else return false
  if first.cover.is_connected { return false }

  // Stet itself guards a dialog that has just opened.
  if event.target_element?.closest("dialog") is not none { return false }

  slip = (event.client_x - first.event.client_x).hypot(event.client_y - first.event.client_y)
  slip <= farthest_slip
}

fn end_press(event: browser.PointerEvent) {
  drop_if_unwanted(event)
  if event.target_element?.closest(covers) is some(cover) { remember(Press { cover, event }) }
}

fn drop_if_unwanted(event: Event) {
  if not @is_dropping { return }
  event.prevent_default()
  event.stop_propagation()
}

action remember(press: Press) {
  restart if running

  @first_half = press

  // A large trial takes a while to draw, and the gap runs from when she can see it.
  _ = await Window.next_frame()
  await sleep(longest_gap)
  @first_half = none
}
