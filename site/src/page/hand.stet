// The viewer's hand: which tool it holds, where it is, and how it has zoomed the picture.
import shading { Vec2 }
import extra/gestures { Motion, Pointers }
import extra/zoomable/zoom { Zoom }
import ../rules/strains { Strain }
import ./tools { Dab, Tool }
import ./viewport { Viewport }

pub var tool = Tool.lamp
pub var strain_to_sow = Strain.cheat
pub var magnification = Zoom()

// The place in the dish that the pointer is over.
pub var place: Vec2? = none

var pointers = Pointers()
var is_dabbing = false

// Dabs wait here for the next frame, so that even the quickest tap counts.
var dabs: List<Dab> = []

pub fn pick(chosen: Tool) { @tool = chosen }
pub fn pick_strain(strain: Strain) { @strain_to_sow = strain }

fn view_of(event: PointerEvent) -> Viewport {
  Viewport { zoom: @magnification, width: event.width, height: event.height }
}

fn dab(at: Vec2) { @dabs.push(Dab { tool: @tool, at, strain: @strain_to_sow }) }

// A second finger or another button moves the picture, whatever the tool.
pub fn press(event: PointerEvent) {
  @pointers.press(event)
  at = view_of(event).place_under(event.x, event.y)
  @place = at
  @is_dabbing = @tool != :move and event.button == 0 and @pointers.count() == 1
  if @is_dabbing { dab(at) }
}

pub fn drag(event: PointerEvent) {
  if @pointers.move(event) is some(motion) and not @is_dabbing {
    @magnification = view_of(event).zoom_after(motion)
  }

  at = view_of(event).place_under(event.x, event.y)
  if @is_dabbing {
    for step in tools.stroke(@place else at, at) { dab(step) }
  }

  @place = at
}

pub fn lift(event: PointerEvent) {
  @pointers.cancel(event)
  @is_dabbing = false
}

pub fn leave() { @place = none }

pub fn turn_wheel(event: PointerEvent) {
  event.prevent_default()
  @magnification = view_of(event).zoom_after(gestures.wheel(event, always_zooms: true))
}

// Zooms about the middle of the picture.
pub fn zoom_by(scale: F64) {
  square = Viewport { zoom: @magnification, width: 1000, height: 1000 }
  @magnification = square.zoom_after(Motion { x: 500, y: 500, scale })
}

// A pointer that's held still goes on dabbing, whenever this is called.
pub fn keep_dabbing() {
  if @is_dabbing and @place is some(at) { dab(at) }
}

pub fn take_dabs() -> List<Dab> { replace(edit @dabs, []) }
