import math

type Degrees = Int where 0 <= it < 360

// The head of the tallest stalk can lean some 35 units over the wall.
type Distance = Int where 0 <= it <= 135
type Flight = Int where 45 <= it <= 230

fn toward(degrees: Degrees) -> Vec2 { direction(F32(degrees) * math.tau / 360) }

test "wherever a sound spore is let go, it comes down where a lawn can hatch it" (
  bearing: Degrees,
  distance: Distance,
  course: Degrees,
  flight_left: Flight,
) {
  at = toward(bearing) * F32(distance)
  var flier = Spore { strain: :fair, at, was: at, velocity: toward(course), flight_left }
  while flier.is_flying() { flier.tick() }
  expect not flier.is_lost()

  var ground = Agar()
  ground.feed(Vec2.zero(), 200)
  expect ground.food.at(field.square_at(flier.at)) == 1
}
