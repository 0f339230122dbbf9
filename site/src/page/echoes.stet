// Drops the second half of a double click whose first half closed the form or the guide. It would
// otherwise reach whatever had been beneath.
import browser
import ./controls

const echo_ms = 500.0
const echo_pixels = 30.0
const right_button = 2

data Click { x: F64, y: F64, time: F64 }

// The last click or tap in an open dialog. Once that has gone, it's the one that closed it.
var closing: Click? = none

// Whether the last press is to do nothing outside a dialog. It may be held for any time.
var is_dropping = false

live has_dialog = controls.shows_form or controls.shows_guide

// An element that acts on `on.pointerdown` has to ask this, since it hears that before the page.
pub fn is_echo(event: PointerEvent) -> Bool {
  first = @closing else return false
  not @has_dialog
    and event.time_stamp - first.time <= echo_ms
    and (event.client_x - first.x).hypot(event.client_y - first.y) <= echo_pixels
}

pub fn press(event: PointerEvent) {
  @is_dropping = is_echo(event)
  if @closing is some(first) and event.time_stamp - first.time > echo_ms { @closing = none }
}

pub fn lift(event: PointerEvent) {
  if @has_dialog {
    @closing = Click { x: event.client_x, y: event.client_y, time: event.time_stamp }
  }
}

fn drop(event: Event) {
  if @has_dialog or not @is_dropping { return }
  event.prevent_default()
  event.stop_propagation()
}

// Stops the events that follow an echo's `pointerdown`. It only listens while it has to, since a
// listener that can stop a touch makes every scroll wait for it.
pub view Guard() {
  task listen {
    run while @has_dialog or @closing is not none

    // The page's own handler doesn't hear a press in a dialog. If the page is busy, both halves of
    // a double tap can land there before the first one's click has closed it.
    window.on_pointerdown(_ => @is_dropping = @has_dialog, capture: true)
    window.on_keydown(_ => if @has_dialog { @closing = none }, capture: true)

    window.on_mousedown(event => drop(event), capture: true)
    window.on_touchstart(event => drop(event), capture: true, passive: false)

    // The keyboard causes these two as well, with no count of clicks and no button.
    window.on_click(event => if event.detail > 0 { drop(event) }, capture: true)
    window.on_contextmenu(event => if event.button == right_button { drop(event) }, capture: true)
    await until false
  }
}
