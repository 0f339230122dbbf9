// Draws a stalk's sheath, the drop that holds its spores, and its shadow. The cells inside are
// motes.
import gpu
import graphics { RenderPass }
import shading { Quad, Rgb, Rgba, Vec2, Vec3, black, rgb, saturate, smoothstep, vec2 }
import ../life/stalk { Stalk, Stem }
import ../rules/fates { Cell }
import ./lens { Lens }
import ./palette

// `head` is half of the drop's width and height.
pub data Fruit { last_stem: Stem, stem: Stem, head: Vec2, head_color: Rgb, opacity: F32 }

pub fn of(body: Stalk) -> Fruit {
  Fruit {
    last_stem: body.last_stem,
    stem: body.stem(),
    head: body.head_size(),
    head_color: average_color(body.spores_held()).mix(palette.rot, body.rotted()),
    opacity: body.risen().sqrt() * (1 - body.faded()),
  }
}

fn average_color(cells: [Cell]) -> Rgb {
  var sum = black
  for cell in cells { sum += palette.color(cell.strain) }
  sum / F32(max(cells.size, 1))
}

pub fn draw_behind_cells(edit pass: RenderPass, fruits: gpu.Buffer<Fruit>, view: Lens) {
  pass.draw_quads(
    fruits,
    :alpha,
    one => one.shadow_quad(view),
    (pixel, one) => one.shadow_at(pixel.position_2d(), view),
  )
  pass.draw_quads(
    fruits,
    :alpha,
    one => one.quad(),
    (pixel, one) => one.color_at(pixel.position_2d(), view),
  )
}

pub fn draw_over_cells(edit pass: RenderPass, fruits: gpu.Buffer<Fruit>, view: Lens) {
  pass.draw_quads(
    fruits,
    :add,
    one => one.quad(),
    (pixel, one) => one.gloss_at(pixel.position_2d(), view),
  )
}

fn Fruit.stem_now(self, view: Lens) -> Stem {
  Stem {
    foot: @stem.foot,
    length: shading.mix(@last_stem.length, @stem.length, view.progress),
    bend: shading.mix(@last_stem.bend, @stem.bend, view.progress),
  }
}

fn Fruit.quad(self) -> Quad {
  Quad.stroke(@stem.foot, @stem.point(1), @head.x + 2 + @stem.length * 0.3)
}

// Where a place is on the drop, whose outline is 1 from its middle.
fn Fruit.on_head(self, at: Vec2, view: Lens) -> Vec2 {
  (at - @stem_now(view).point(1)) / (@head * 1.08 + 0.2)
}

fn Fruit.color_at(self, at: Vec2, view: Lens) -> Rgba {
  stem = @stem_now(view)
  up = saturate((at - stem.foot).length() / max(stem.length, 0.01))
  outside_tube = (at - stem.point(up)).length() - stem.half_width(up)
  outside_foot = ((at - stem.foot) * vec2(0.42, 1)).length() - stem.length * 0.055
  outside = min(outside_tube, outside_foot)
  sheath = rgb(0.4, 0.62, 0.52) * (0.06 + smoothstep(-0.35, 0, outside) * 0.6)

  drop = view.coverage((@on_head(at, view).length() - 1) * (@head.y + 0.2))
  color = sheath.mix(@head_color * @head_color * 0.14, drop)
  color.with_alpha(max(view.coverage(outside), drop) * @opacity)
}

fn Fruit.gloss_at(self, at: Vec2, view: Lens) -> Rgba {
  offset = @on_head(at, view)
  normal = Vec3.of(offset, saturate(1 - offset.length_squared()).sqrt())
  rim = (1 - normal.z).powi(2)
  light = (@head_color * @head_color + 0.06) * (rim * 2.6) + view.glint(at, normal).powi(2) * 1.6
  light.with_alpha(view.coverage((offset.length() - 1) * (@head.y + 0.2)) * @opacity)
}

// Where the head's shadow falls, which is farther from the light the higher that it's held.
fn Fruit.shadow_tip(self, view: Lens) -> Vec2 {
  top = @stem_now(view).point(1)
  vec2(top.x, @stem.foot.y) - view.toward_light(@stem.foot).xy() * ((@stem.foot.y - top.y) * 0.8)
}

fn Fruit.shadow_quad(self, view: Lens) -> Quad {
  Quad.stroke(@stem.foot, @shadow_tip(view), @head.x + 2)
}

fn Fruit.shadow_at(self, at: Vec2, view: Lens) -> Rgba {
  (span, offset) = (@shadow_tip(view) - @stem.foot, at - @stem.foot)
  along = saturate(offset.dot(span) / max(span.length_squared(), 0.01))
  outside = min((offset - span * along).length() - 0.6, (offset - span).length() - @head.y)
  black.with_alpha(smoothstep(0.5 + along, -0.5 - along, outside) * 0.7 * @opacity)
}
