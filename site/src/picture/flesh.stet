// Draws the wet bodies of mounds and slugs. Each cell adds a soft blot to a texture, and the body
// is wherever the blots pile up. So its outline and its color come from the cells that are in it.
import gpu
import graphics { Fragment, Frame, Texture }
import shading { Quad, Rgba, Vec2, Vec3, black, rgb, saturate, smoothstep, transparent, vec2 }
import ./lens { Lens }
import ./motes { Mote }

const blot_radius: F32 = 1.7

// The depth of blots at the body's outline.
const skin: F32 = 1.5

pub fn texture(edit frame: Frame, cells: gpu.Buffer<Mote>, view: Lens) -> Texture {
  (width, height) = (max(frame.width / 2, 1), max(frame.height / 2, 1))
  frame.render_to_texture(width, height, transparent, (edit pass) => {
    pass.camera = view.camera
    pass.draw_quads(
      cells,
      :sum,
      cell => Quad.square(cell.center(view), blot_radius),
      (pixel, cell) => {
        cell.color.opaque() * saturate(1 - (pixel.uv * 2 - 1).length_squared()).powi(2)
      },
    )
  })
}

fn blots_at(blots: Texture, at: Vec2, view: Lens) -> Rgba {
  blots.sample((at - view.camera.top_left) / view.camera.size)
}

// It levels off, so that a body is round at its edge and smooth on top.
fn height_at(blots: Texture, at: Vec2, view: Lens) -> F32 {
  depth = blots_at(blots, at, view).a
  depth / (depth + 9)
}

pub fn color_at(pixel: Fragment, blots: Texture, view: Lens) -> Rgba {
  at = pixel.position_2d()
  here = blots_at(blots, at, view)
  shadow = smoothstep(0, 0.6, height_at(blots, at + view.toward_light(at).xy() * 1.8, view)) * 0.75
  coverage = smoothstep(skin, skin + 0.2 + view.pixel * 6, here.a)
  if coverage == 0 { return black.with_alpha(shadow) }

  // Squaring the cells' average color keeps a mixture from turning gray.
  tint = (here.rgb() / here.a).map(amount => amount * amount)
  rim = smoothstep(9, skin, here.a)
  facing = saturate(normal_at(blots, at, view).dot(view.toward_light(at)))
  (tint * (coverage * (0.03 + facing * 0.3 + rim * 0.6))).with_alpha(max(coverage, shadow))
}

// The highlight on the slime, which goes over the cells inside.
pub fn gloss_at(pixel: Fragment, blots: Texture, view: Lens) -> Rgba {
  at = pixel.position_2d()
  depth = blots_at(blots, at, view).a
  if depth < skin { return transparent }
  rgb(1, 0.97, 0.9)
    .with_alpha(view.glint(at, normal_at(blots, at, view)) * smoothstep(skin, 5, depth) * 0.55)
}

fn normal_at(blots: Texture, at: Vec2, view: Lens) -> Vec3 {
  across = height_at(blots, at - vec2(0.6, 0), view) - height_at(blots, at + vec2(0.6, 0), view)
  down = height_at(blots, at - vec2(0, 0.6), view) - height_at(blots, at + vec2(0, 0.6), view)
  Vec3.of(vec2(across, down), 0.22).normalize_or_zero()
}
