// Drops the second half of a double click whose first half closed the form or the guide. It would
// otherwise reach whatever had been beneath. A press sends these events, in this order:
//
// 1. `pointerdown` starts a tool on the dish. The canvas hears it before the guard does, and so
//    asks `is_second_half` itself. The guard then notes whether the rest is to be dropped.
// 2. `touchstart` or `mousedown` moves a slider or the focus. The guard stops it.
// 3. `pointerup` is never stopped. In a dialog, the guard notes it as a possible first half.
// 4. `click` presses a button, or `contextmenu` opens a menu. The guard stops it.
import browser
import ./controls
import ./grip { right_button }

const double_click_ms = 500.0
const double_click_pixels = 30.0

data Click { x: F64, y: F64, time: F64 }

// The last click or tap in an open dialog. Once that has gone, it's the one that closed it.
var first_half: Click? = none

// Whether the last press is to do nothing outside a dialog. It may be held for any time.
var is_dropping = false

live has_dialog = controls.shows_form or controls.shows_guide

pub fn is_second_half(event: PointerEvent) -> Bool {
  first = @first_half else return false
  not @has_dialog
    and event.time_stamp - first.time <= double_click_ms
    and (event.client_x - first.x).hypot(event.client_y - first.y) <= double_click_pixels
}

// It goes around the whole page, dialogs included.
pub view Guard(children: view()) {
  // Listeners on the window hear an event before any element does. They're only there while they
  // have to be, since a listener that can stop a touch makes every scroll wait for it.
  task listen {
    run while @has_dialog or @first_half is not none

    // The guard's own element doesn't hear a press in a dialog. If the page is busy, both halves of
    // a double tap can land there before the first one's click has closed it.
    window.on_pointerdown(_ => @is_dropping = @has_dialog, capture: true)

    // A key that closes a dialog is no half of a double click.
    window.on_keydown(_ => if @has_dialog { @first_half = none }, capture: true)

    window.on_touchstart(event => drop(event), capture: true, passive: false)
    window.on_mousedown(event => drop(event), capture: true)

    // The keyboard causes these two as well, with no count of clicks and no button.
    window.on_click(event => if event.detail > 0 { drop(event) }, capture: true)
    window.on_contextmenu(event => if event.button == right_button { drop(event) }, capture: true)
    await until false
  }

  // Presses are timed here, since the window's events aren't on the clock that a page test moves.
  <div style.display="contents" on.pointerdown={note_press(event)} on.pointerup={note_lift(event)}>
    children()
  </div>
}

fn note_press(event: PointerEvent) {
  @is_dropping = is_second_half(event)
  if @first_half is some(first) and event.time_stamp - first.time > double_click_ms {
    @first_half = none
  }
}

fn note_lift(event: PointerEvent) {
  if @has_dialog {
    @first_half = Click { x: event.client_x, y: event.client_y, time: event.time_stamp }
  }
}

fn drop(event: Event) {
  if @has_dialog or not @is_dropping { return }
  event.prevent_default()
  event.stop_propagation()
}
