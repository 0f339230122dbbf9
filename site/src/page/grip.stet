// Follows the pointers on the canvas, and works out where they dab and how they move the picture.
import shading { Vec2 }
import extra/gestures { Motion, Pointers }
import extra/zoomable/zoom { Zoom }
import ./tools
import ./viewport { Viewport }

// `path` has the places that are waiting to be dabbed.
pub type Grip {
  pub readonly magnification: Zoom = Zoom(),
  pointers: Pointers = Pointers(),
  last_place: Vec2? = none,
  is_dabbing: Bool = false,
  path: List<Vec2> = [],
}

pub fn Grip.new() -> Grip { Grip {} }

fn Grip.view_of(self, event: PointerEvent) -> Viewport {
  Viewport { zoom: @magnification, width: event.width, height: event.height }
}

// The place in the dish that the pointer is over.
pub fn Grip.place(self) -> Vec2? { @last_place }

// A second finger or another button moves the picture, whatever the tool.
pub fn Grip.press(edit self, event: PointerEvent, has_brush: Bool) {
  @pointers.press(event)
  at = @view_of(event).place_under(event.x, event.y)
  @last_place = at
  @is_dabbing = has_brush and event.button == 0 and @pointers.count() == 1
  if @is_dabbing { @path.push(at) }
}

pub fn Grip.drag(edit self, event: PointerEvent) {
  if @pointers.move(event) is some(motion) and not @is_dabbing {
    @magnification = @view_of(event).zoom_after(motion)
  }

  at = @view_of(event).place_under(event.x, event.y)
  if @is_dabbing { @path.append(tools.stroke(@last_place else at, at)) }
  @last_place = at
}

pub fn Grip.lift(edit self, event: PointerEvent) { @cancel(event) }

pub fn Grip.cancel(edit self, event: PointerEvent) {
  @pointers.cancel(event)
  @is_dabbing = false
}

pub fn Grip.leave(edit self) { @last_place = none }

pub fn Grip.turn_wheel(edit self, event: PointerEvent) {
  @magnification = @view_of(event).zoom_after(gestures.wheel(event, always_zooms: true))
}

// Zooms about the middle of the picture.
pub fn Grip.zoom_by(edit self, scale: F64) {
  square = Viewport { zoom: @magnification, width: 1000, height: 1000 }
  @magnification = square.zoom_after(Motion { x: 500, y: 500, scale })
}

// A pointer that's held still goes on dabbing, whenever this is called.
pub fn Grip.keep_dabbing(edit self) {
  if @is_dabbing and @last_place is some(at) { @path.push(at) }
}

// The places to dab in the frame that's drawn at this time, in milliseconds.
pub fn Grip.take_path(edit self, _now: F64) -> List<Vec2> { replace(edit @path, []) }
