// A press often changes the screen. This keeps the rest of the same gesture from acting on the new
// one, and any tap or click from acting on a button that isn't ready, by hearing each event before
// the page's handlers and the dialogs do.
import browser

const double_click_time = 500ms

// This is in pixels, and allows for a finger.
const double_click_reach = 24.0

// A held Tab or arrow may repeat, but these keys press buttons and close dialogs.
const pressing_keys = ["Enter", "Escape", " "]

data Press { target: Element?, x: F64, y: F64, time: MonotonicTime }

var last_press: Press? = none
var is_stray = false

pub fn watch() {
  document.on_keydown(event => {
    if event.repeat and pressing_keys.has(event.key) { drop(event) }
  }, capture: true)

  document.on_pointerdown(event => {
    note(Press {
      target: event.target_element.map(it => it.closest("button") else it),
      x: event.client_x,
      y: event.client_y,
      time: Clock.monotonic(),
    })

    if is_unready(event) { @is_stray = true }
    if @is_stray { drop(event) }
  }, capture: true)

  // A finger moves the focus and clicks as it lifts, perhaps on a button that has appeared since.
  document.on_mousedown(event => if is_unready(event) { drop(event) }, capture: true)

  // A click that's made by a key has no count, and no press of its own.
  document.on_click(event => {
    if (@is_stray or is_unready(event)) and event.detail > 0 { drop(event) }
    @is_stray = false
  }, capture: true)
}

// A press is stray if it's the second of a double click, and has met something that the first
// didn't.
fn note(press: Press) {
  @is_stray = @last_press is some(first)
    and press.time - first.time < double_click_time
    and (press.x - first.x).hypot(press.y - first.y) < double_click_reach
    and press.target != first.target
  if not @is_stray { @last_press = press }
}

fn is_unready(event: Event) -> Bool {
  event.target_element?.closest(`[aria-disabled="true"]`) is not none
}

fn drop(event: Event) {
  event.prevent_default()
  event.stop_immediate_propagation()
}
