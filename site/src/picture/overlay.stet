// Draws what the viewer holds: the lamp, and the outline of a brush.
import shading { Rgb, Vec2, abs, black, exp, rgb }
import ./lens { Lens }

const lamplight = rgb(1, 0.5, 0.12)

// A brush whose `reach` is 0 isn't drawn.
pub data Brush { at: Vec2 = Vec2.zero(), reach: F32 = 0 }

// The lamp brightens whatever is under it, and has a pool of light and a small, hot bulb.
pub fn lit(color: Rgb, at: Vec2, view: Lens) -> Rgb {
  squared = (at - view.lamp.at).length_squared()
  pool = view.lamp.brightness / (1 + squared / 700).powi(2)
  bulb = view.lamp.brightness * (exp(squared / -3) * 16 + 1 / (1 + squared / 8))
  color.mix(color * rgb(2.4, 1.6, 0.6), pool) + lamplight * (pool * (0.22 + bulb))
}

pub fn Brush.outline_at(self, at: Vec2, view: Lens) -> Rgb {
  if @reach == 0 { return black }
  rgb(0.4, 0.45, 0.5) * view.coverage(abs((at - @at).length() - @reach) - view.pixel * 0.6)
}
