// Which part of the dish a canvas shows.
import shading { Camera2d, Vec2, vec2 }
import extra/gestures { Motion }
import extra/zoomable/zoom { Extent, Zoom, point_at }

// When it's zoomed all the way out, the canvas's shorter side shows this many of the dish's units.
// That has room for the tallest stalk at the wall, whose head is nearly 37 units above its foot.
const span = 270.0

// The page opens nearer than that, with the dish filling the canvas.
pub const opening_zoom = Zoom(scale: span / 210.0)
pub const closest = 8.0 * opening_zoom.scale

// `width` and `height` are the canvas's, in the same pixels that the methods are given.
pub data Viewport { zoom: Zoom, width: F64, height: F64 }

fn Viewport.extent(self, side: F64) -> Extent { Extent(side, min(@width, @height)) }

pub fn Viewport.place_under(self, x: F64, y: F64) -> Vec2 {
  across = point_at(x, @zoom.x, @zoom.scale, @extent(@width))
  down = point_at(y, @zoom.y, @zoom.scale, @extent(@height))
  vec2(F32((across - 0.5) * span), F32((down - 0.5) * span))
}

pub fn Viewport.camera(self) -> Camera2d {
  top_left = @place_under(0, 0)
  Camera2d { top_left, size: @place_under(@width, @height) - top_left }
}

pub fn Viewport.zoom_after(self, motion: Motion) -> Zoom {
  var moved = @zoom
  moved.follow(motion, @extent(@width), @extent(@height), closest)
  moved
}
