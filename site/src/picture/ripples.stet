// Draws the rings that spread from a drop of dew.
import gpu
import graphics { RenderPass }
import shading { Quad, Rgba, Vec2, cos, exp, rgb, saturate }
import ../life/dew { Dew }
import ./lens { Lens }

const lasting_ticks = 36

pub data Ripple { at: Vec2, age: F32 }

pub fn of(drops: [Dew]) -> List<Ripple> {
  drops
    .filter(drop => drop.age < lasting_ticks)
    .map(drop => Ripple { at: drop.at, age: F32(drop.age) })
}

pub fn draw(edit pass: RenderPass, ripples: gpu.Buffer<Ripple>, view: Lens) {
  pass.draw_quads(
    ripples,
    :add,
    ripple => Quad.square(ripple.at, dew.reach + 6),
    (pixel, ripple) => ripple.color_at(pixel.position_2d(), view),
  )
}

fn Ripple.color_at(self, at: Vec2, view: Lens) -> Rgba {
  left = 1 - saturate((@age + view.progress) / lasting_ticks)
  from_front = (at - @at).length() - dew.reach * (1 - left.powi(3))
  rings = exp(from_front * from_front / -9) * cos(from_front * 1.2).powi(8)
  rgb(0.5, 0.7, 0.9).with_alpha(rings * left * 0.6)
}
