// A click may scroll the page, or open or close a question, and so put another control under the
// pointer. This keeps the second half of a double click from pressing it.
import browser

// How many pixels apart the two halves may land.
const mouse_reach = 8.0
const finger_reach = 32.0

data Click { control: Element, x: F64, y: F64 }

var recent_click: Click? = none

// The first half of the double click, if the present press is the second.
var first_half: Click? = none

// Most systems take two clicks for a double click if they're less than half a second apart.
// The rest is for a second press that's made in time, but reaches the page a frame or two later.
action remember(click: Click) {
  restart if running

  @recent_click = click
  await sleep(550ms)
  @recent_click = none
}

// These listeners hear each press before any control does, in a dialog too.
pub fn guard_against_double_clicks() {
  window.on_pointerdown(event => hear_press(event), capture: true)
  window.on_mousedown(event => _ = stop_if_stray(event), capture: true)
  window.on_click(event => hear_click(event), capture: true)
}

fn hear_press(event: browser.PointerEvent) {
  @first_half = none
  click = @recent_click else return
  reach = if event.pointer_type == "mouse" { mouse_reach } else { finger_reach }
  if (event.client_x - click.x).hypot(event.client_y - click.y) <= reach { @first_half = click }
  _ = stop_if_stray(event)
}

fn hear_click(event: browser.PointerEvent) {
  is_by_key = event.detail == 0
  if is_by_key { return }
  if not stop_if_stray(event) and control_of(event) is some(control) {
    remember(Click { control, x: event.client_x, y: event.client_y })
  }

  @first_half = none
}

// The same control may be pressed again, unless it's marked `data-once`. The main button is, since
// a slow second click could let go of it after the slide has ended.
fn stop_if_stray(event: MouseEvent) -> Bool {
  first = @first_half else return false
  if control_of(event) == first.control and not first.control.matches("[data-once]") {
    return false
  }

  event.prevent_default()
  event.stop_immediate_propagation()
  true
}

fn control_of(event: MouseEvent) -> Element? {
  target = try event.target_element
  target.closest("a, button, label, summary") else target
}
