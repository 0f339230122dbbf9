// Follows the pointers on the canvas, and works out where they dab and how they move the picture.
import shading { Vec2 }
import extra/gestures { Motion, Pointers }
import extra/zoomable/zoom { Zoom }
import ./tools
import ./viewport { Viewport }

// A finger may be the first of a pinch, so its dabs wait this long for a second one.
const pinch_ms = 200.0

// The browser's number for it.
pub const right_button = 2

// A menu that's asked for this soon after the right button comes up is that button's.
const menu_ms = 100.0

// One pointer's use of a tool. The places in `path` aren't dabbed before the time `starts`, unless
// the pointer is lifted.
data Stroke { pointer_id: Int, starts: F64, path: List<Vec2> }

// `pointer` is kept in the screen's pixels, since a zoom changes what's under it. `finished` has
// the strokes that have ended since the last frame, so that even the quickest tap counts.
pub type Grip {
  pub readonly magnification: Zoom = viewport.opening_zoom,
  pointers: Pointers = Pointers(),
  pointer: PointerEvent? = none,
  stroke: Stroke? = none,
  finished: List<Vec2> = [],
  right_lifted_at: F64? = none,
}

pub fn Grip.new() -> Grip { Grip {} }

fn Grip.view_of(self, event: PointerEvent) -> Viewport {
  Viewport { zoom: @magnification, width: event.width, height: event.height }
}

fn Grip.place_of(self, event: PointerEvent) -> Vec2 {
  @view_of(event).place_under(event.x, event.y)
}

// The place in the dish that the pointer is over.
pub fn Grip.place(self) -> Vec2? { @place_of(try @pointer) }

// A second finger or another button moves the picture, whatever the tool.
pub fn Grip.press(edit self, event: PointerEvent, has_brush: Bool) {
  @pointers.press(event)
  @pointer = event
  @stroke = none
  if has_brush and event.button == 0 and @pointers.count() == 1 {
    starts = if event.touch { event.time_stamp + pinch_ms } else { 0.0 }
    @stroke = Stroke { pointer_id: event.id, starts, path: [@place_of(event)] }
  }
}

pub fn Grip.drag(edit self, event: PointerEvent) {
  // A browser reports a mouse's second button as a move.
  if event.button == right_button { @finish_stroke(event) }

  (from, to) = (@place(), @place_of(event))
  moved = @pointers.move(event)
  if edit @stroke is some(stroke) {
    if stroke.pointer_id != event.id { return }
    stroke.path.append(tools.stroke(from else to, to))
  } else if moved is some(motion) {
    @magnification = @view_of(event).zoom_after(motion)
  }

  @pointer = event
}

pub fn Grip.lift(edit self, event: PointerEvent) {
  if event.button == right_button { @right_lifted_at = event.time_stamp }
  @finish_stroke(event)
  @cancel(event)
}

fn Grip.finish_stroke(edit self, event: PointerEvent) {
  if @stroke is some(stroke) and stroke.pointer_id == event.id {
    @finished.extend(stroke.path)
    @stroke = none
  }
}

// Windows asks for a menu as the right button comes up, wherever a drag has taken the mouse by
// then.
pub fn Grip.has_caused(self, menu: PointerEvent) -> Bool {
  @right_lifted_at is some(lifted) and menu.time_stamp - lifted < menu_ms
}

pub fn Grip.cancel(edit self, event: PointerEvent) {
  @pointers.cancel(event)
  if @stroke?.pointer_id == event.id { @stroke = none }
}

pub fn Grip.leave(edit self) {
  if @stroke is none { @pointer = none }
}

pub fn Grip.turn_wheel(edit self, event: PointerEvent) {
  @magnification = @view_of(event).zoom_after(gestures.wheel(event, always_zooms: true))
}

// Zooms about the middle of the picture.
pub fn Grip.zoom_by(edit self, scale: F64) {
  square = Viewport { zoom: @magnification, width: 1000, height: 1000 }
  @magnification = square.zoom_after(Motion { x: 500, y: 500, scale })
}

// A pointer that's held still goes on dabbing, whenever this is called.
pub fn Grip.keep_dabbing(edit self) {
  at = @place() else return
  if edit @stroke is some(stroke) { stroke.path.push(at) }
}

// The places to dab in the frame that's drawn at this time, in milliseconds.
pub fn Grip.take_path(edit self, now: F64) -> List<Vec2> {
  var due = replace(edit @finished, [])
  if edit @stroke is some(stroke) and now >= stroke.starts {
    due.append(replace(edit stroke.path, []))
  }

  due
}
