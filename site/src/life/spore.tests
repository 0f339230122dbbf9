import math
import random
import shading { vec2 }
import ../page/tools { Dab }
import ./world { World }

type Degrees = Int where 0 <= it < 360

// The head of the tallest stalk can lean some 35 units over the wall.
type Distance = Int where 0 <= it <= 135
type Flight = Int where 45 <= it <= 230

fn toward(degrees: Degrees) -> Vec2 { direction(F32(degrees) * math.tau / 360) }

test "wherever a sound spore is let go, it comes down where a lawn can hatch it" (
  bearing: Degrees,
  distance: Distance,
  course: Degrees,
  flight_left: Flight,
) {
  at = toward(bearing) * F32(distance)
  var flier = Spore { strain: :fair, at, was: at, velocity: toward(course), flight_left }
  while flier.is_flying() { flier.tick() }
  expect not flier.is_lost()

  var ground = Agar()
  ground.feed(Vec2.zero(), 200)
  expect ground.food.at(field.square_at(flier.at)) == 1
}

// From well inside the wall to where the brush only just touches the dish.
type Rim = Int where 85 <= it <= 100

test "wherever a spore is sown, it hatches once Feed is dabbed on it" (
  bearing: Degrees,
  distance: Rim,
  seed: u8,
) {
  var now = World(seed)
  at = toward(bearing) * F32(distance)
  for _ in 0..100 { Dab { tool: :sow, at, strain: :fair }.apply(edit now) }
  expect not now.spores.is_empty()

  Dab { tool: :feed, at, strain: :fair }.apply(edit now)
  var rng = random.new(seed)
  for flier in now.spores {
    expect List.filled(500, flier).any(same => same.hatches(now.agar, edit rng))
  }
}

test "the places where a spore may lie are just those that food can be spread on" {
  var ground = Agar()
  ground.feed(Vec2.zero(), 200)
  for k in 0..300 * 300 {
    at = (vec2(F32(k % 300), F32(k / 300)) - 150) * 0.7
    expect field.can_be_brushed(at) == (ground.food.at(field.square_at(at)) > 0.5)
  }
}
