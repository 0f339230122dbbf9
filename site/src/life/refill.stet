// A fresh lawn, which grows from scattered drops of bacteria until they meet.
import random { Rng }
import shading { Vec2, direction }
import ./agar { Agar }
import ./dish

const drop_count = 24
const growing_ticks = 45
const full_reach: F32 = 42

// Turning by this much each time spreads the drops evenly, like the seeds of a sunflower.
const golden_angle: F32 = 2.4

pub type Refill { drops: List<Vec2>, age: Int = 0 }

pub fn Refill.new(edit rng: Rng) -> Refill {
  var drops = List<Vec2>()
  for k in 0..drop_count {
    distance = ((F32(k) + 0.5) / drop_count).sqrt() * dish.radius
    drops.push(direction(F32(k) * golden_angle) * distance + dish.random_within(edit rng, 6))
  }

  Refill { drops }
}

pub fn Refill.is_done(self) -> Bool { @age >= growing_ticks }

pub fn Refill.tick(edit self, edit ground: Agar) {
  @age += 1
  for drop in @drops { ground.feed(drop, full_reach * F32(@age) / growing_ticks) }
}
