// Draws the glass dish, and the agar with all that's spread on it.
import gpu
import graphics { Fragment, Frame, Texture }
import shading { Rgb, Vec2, abs, black, exp, mix, noise, rgb, rgba, smoothstep, transparent, vec2 }
import ../life/agar { Agar }
import ../life/dish
import ../life/field
import ./lens { Lens }

// The GPU's copy of the agar. It keeps the last signal too, so that waves glide between ticks.
pub type Ground {
  food: gpu.Buffer<F32>,
  slime: gpu.Buffer<F32>,
  signal: gpu.Buffer<F32>,
  last_signal: gpu.Buffer<F32>,
}

pub fn Ground.new(source: Agar) -> Ground { of(source, gpu.Buffer.of(source.signal.amounts)) }
pub fn Ground.next(take self, source: Agar) -> Ground { of(source, @signal) }

fn of(source: Agar, take last_signal: gpu.Buffer<F32>) -> Ground {
  Ground {
    food: gpu.Buffer.of(source.food.amounts),
    slime: gpu.Buffer.of(source.slime.amounts),
    signal: gpu.Buffer.of(source.signal.amounts),
    last_signal,
  }
}

// A texture of the agar, which blends its squares. Its red is signal, green is food and blue is
// slime.
pub fn Ground.texture(self, edit frame: Frame, view: Lens) -> Texture {
  frame.render_to_texture(field.side, field.side, transparent, (edit pass) => {
    pass.fill_with_alpha(:replace, pixel => {
      square = pixel.row() * field.side + pixel.column()
      signal = mix(@last_signal.items()[square], @signal.items()[square], view.progress)
      rgba((signal / (signal + 25)).sqrt(), @food.items()[square], @slime.items()[square], 1)
    })
  })
}

pub fn color_at(pixel: Fragment, amounts: Texture, view: Lens) -> Rgb {
  at = pixel.position_2d()
  here = pixel.sample(amounts, at / field.side + 0.5)
  inside = view.coverage(at.length() - dish.radius)
  bench(at).mix(jelly(at) + lawn(at, here.g, view) + trail(at, here.b) + wave(here.r), inside)
    + glass(at, view)
}

fn bench(at: Vec2) -> Rgb {
  spill = exp(min(dish.radius - at.length(), 0) / 14)
  rgb(0.0022, 0.003, 0.006) + rgb(0.003, 0.006, 0.014) * spill
}

// The agar catches more light where it curves up the wall.
fn jelly(at: Vec2) -> Rgb {
  meniscus = smoothstep(dish.radius - 12, dish.radius, at.length()).powi(3)
  rgb(0.004, 0.009, 0.02) * (0.8 + noise(at / 22) * 0.4 + meniscus * 2)
}

// The lawn has a ragged, bright edge, and close up it breaks into single bacteria.
fn lawn(at: Vec2, food: F32, view: Lens) -> Rgb {
  if food < 0.1 { return black }
  clumps = noise(at.rotate(vec2(0.5, 0.4))) * 0.5 + noise(at / 9) * 0.5
  grain = noise(at.rotate(vec2(1.7, 2.3)) + view.seconds * 0.15)
  bacteria = mix(0.3, smoothstep(0.55, 0.8, grain), smoothstep(0.5, 0.1, view.pixel))
  thickness = smoothstep(
    0.1,
    0.6,
    food * (0.6 + grain * 0.8) * smoothstep(dish.radius - 1, dish.radius - 2.5, at.length()),
  )
  edge = thickness * (1 - thickness) * 4
  rgb(0.03, 0.06, 0.012) * (thickness * (0.3 + clumps * 0.7 + bacteria) + edge * 0.3)
}

// A slug's trail is a collapsed tube, which shows as two lines that close up as it dries.
fn trail(at: Vec2, slime: F32) -> Rgb {
  if slime < 0.02 { return black }
  film = smoothstep(0.05, 0.3, slime)
  edges = film * (1 - film) * 4
  rgb(0.02, 0.027, 0.036) * (film * 0.5 + edges * (0.4 + noise(at * 0.8)))
}

fn wave(signal: F32) -> Rgb {
  rgb(0.014, 0.025, 0.2) * signal + rgb(0, 0.2, 0.55) * signal.powi(4)
}

// The wall has a bright line along each of its faces, and gleams on two opposite sides.
fn glass(at: Vec2, view: Lens) -> Rgb {
  depth = at.length() - dish.radius
  wall = view.coverage(abs(depth - 1.4) - 1.4)
  faces = view.coverage(abs(depth) - 0.1) * 0.5 + view.coverage(abs(depth - 2.8) - 0.14)
  gleam = abs(at.normalize_or_zero().dot(vec2(0.6, 0.8))).powi(14)
  rgb(0.45, 0.62, 0.85) * (wall * (0.025 + gleam * 0.08) + faces * (0.12 + gleam * 0.8))
}
