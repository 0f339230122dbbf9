// Turns the time between frames, which varies, into ticks that are all the same length.
import ../life/dish

// A hidden tab gets no frames, and a slow machine gets few. Neither has to catch up.
const longest_frame_ms = 150.0

// `progress` is the fraction of a tick that has passed and hasn't been run.
pub type Pace { pub readonly progress: F64 = 0.0 }

pub fn Pace.new() -> Pace { Pace {} }

// Returns the number of ticks that are now due.
pub fn Pace.advance(edit self, milliseconds: F64, speed: F64 = 1.0) -> Int {
  due = @progress + min(milliseconds * speed, longest_frame_ms) * dish.ticks_per_second / 1000.0
  @progress = due - due.floor()
  due.to_int_clamped()
}
