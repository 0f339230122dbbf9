// Works out whether a finger on a slider is setting it, or only scrolling past. A browser moves a
// slider as soon as it's touched, before either is known.
import ../rules/strains { Percent }

// A finger shows which way it's going once it has gone this many pixels. A browser needs up to 15.
const least_move = 16.0

// While it's `unsure`, `held` is the value that the browser last gave the slider.
pub type Finger = absent | unsure(x: F64, y: F64, held: Percent?) | sliding | scrolling

pub fn Finger.press(edit self, event: PointerEvent) {
  self = if event.touch or event.pen {
    :unsure(event.client_x, event.client_y, none)
  } else {
    :absent
  }
}

// The browser has already taken a touch that comes with no press, or that can't be canceled. That
// one may be a second finger, or may stop a page that's still gliding.
pub fn Finger.touch(edit self, can_be_canceled: Bool) {
  if self == :absent or not can_be_canceled { self = :scrolling }
}

pub fn Finger.move(edit self, event: PointerEvent) {
  :unsure(x, y, _) = self else return
  (across, down) = ((event.client_x - x).abs(), (event.client_y - y).abs())
  if max(across, down) >= least_move {
    self = if across > down { :sliding } else { :scrolling }
  }
}

// Returns whether the slider may take this value now.
pub fn Finger.allows(edit self, value: Percent) -> Bool {
  if self is :unsure(x, y, _) { self = :unsure(x, y, value) }
  self is :absent | :sliding
}

// The browser cancels a finger's pointer when it takes that finger to scroll with. The touch goes
// on, and may still move the slider.
pub fn Finger.cancel(edit self) { self = :scrolling }

// Call this when a touch is over, since one that scrolled is never lifted. Call it for a key too,
// which has to work whatever a finger has done.
pub fn Finger.forget(edit self) { self = :absent }

// Returns the value to set, if it was a tap.
pub fn Finger.lift(edit self) -> Percent? {
  if replace(edit self, :absent) is :unsure(_, _, held) { held } else { none }
}
