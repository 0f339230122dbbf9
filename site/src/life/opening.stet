// The dish as the viewer first finds it: the food has nearly run out, and spirals are turning.
import math { tau }
import random { Rng }
import shading { Vec2, fract, noise, vec2 }
import ../rules/relay { Relay, Rest }
import ../rules/strains { Strain }
import ./amoeba { Amoeba }
import ./dish
import ./world { World }

const population = 11_000
const last_food = vec2(70, -66)
const last_food_reach: F32 = 36
const wavelength: F32 = 24

// `winding` is 1 or -1, for the way that it turns.
data Spiral { core: Vec2, winding: F32 }

const spirals: List<Spiral> = [
  Spiral { core: vec2(-28, -24), winding: 1 },
  Spiral { core: vec2(54, 2), winding: -1 },
  Spiral { core: vec2(2, 58), winding: -1 },
]

pub fn new(seed: Int) -> World {
  var start = World(seed), rng = random.stream(seed, 1)
  for _ in 0..30 { start.agar.feed(last_food, last_food_reach) }
  for _ in 0..population {
    at = dish.random_within(edit rng, dish.radius - 1)
    from_food = (at - last_food).length() - last_food_reach
    if from_food < -3 { continue }
    cell = Amoeba(strain_at(at, edit rng), at, edit rng)
    start.add(Amoeba {
      ..cell,
      hunger: amoeba.streams_after - 60,
      relay: Relay(rest_left: rest_at(at)),
    })
  }

  // The signal needs a moment to build up behind the cells that are pulsing.
  for _ in 0..12 { start.tick() }
  start
}

// Each strain is commoner in some parts of the dish, so that no two slugs are alike.
fn strain_at(at: Vec2, edit rng: Rng) -> Strain {
  if rng.chance(0.06 + 0.32 * F64(noise(at / 45 + 7))) { return :cheat }
  if rng.chance(0.15 + 0.75 * F64(noise(at / 45 + 20))) { :generous } else { :fair }
}

// Going once around a core passes every stage of the rest, so the wave there chases its own tail.
fn rest_at(at: Vec2) -> Rest {
  var turns: F32 = 0, nearest = 2 * dish.radius
  for spiral in spirals {
    offset = at - spiral.core
    turns += spiral.winding * offset.y.atan2(offset.x) / tau
    nearest = min(nearest, offset.length())
  }

  (fract(turns + nearest / wavelength) * (relay.rest_ticks + 1)).to_int_clamped(0, relay.rest_ticks)
}
