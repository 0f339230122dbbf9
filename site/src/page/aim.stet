// A pointer for the keyboard. The arrows move it over the canvas, and Space is its button.
import page
import ./hand

// This many presses of an arrow cross the canvas's shorter side.
const steps_across = 42.0

// No real pointer has this id.
const pointer_id = -2

// Fractions of the canvas's width and height.
data Aim { x: F64 = 0.5, y: F64 = 0.5 }

// There's none until an arrow is pressed, so Space does nothing for someone who uses a mouse.
var aim: Aim? = none

pub fn key_down(event: KeyEvent) {
  if event.ctrl or event.alt or event.meta { return }
  match event.key {
    "ArrowLeft" => move_by(-1, 0)
    "ArrowRight" => move_by(1, 0)
    "ArrowUp" => move_by(0, -1)
    "ArrowDown" => move_by(0, 1)
    " " if @aim is some(aim) => if not event.repeat { hand.press(as_pointer(aim)) }
    else => return
  }

  event.prevent_default()
}

pub fn key_up(event: KeyEvent) {
  if event.key == " " and @aim is some(aim) { hand.lift(as_pointer(aim)) }
}

pub fn put_away() {
  last = @aim.take() else return
  hand.lift(as_pointer(last))
  hand.leave()
}

fn move_by(right: F64, down: F64) {
  from = as_pointer(@aim else Aim {})
  step = min(from.width, from.height) / steps_across
  to = Aim {
    x: ((from.x + right * step) / from.width).clamp(0, 1),
    y: ((from.y + down * step) / from.height).clamp(0, 1),
  }

  @aim = to
  hand.drag(as_pointer(to))
}

fn as_pointer(at: Aim) -> PointerEvent {
  page.Rect { width, height, .. } = page.rect("canvas") else panic("the canvas is always there")
  PointerEvent { id: pointer_id, x: at.x * width, y: at.y * height, width, height }
}

pub view Sight() {
  if @aim is some(aim) {
    <div class="sight" style.left="{aim.x * 100.0}%" style.top="{aim.y * 100.0}%"></div>
  }
}
