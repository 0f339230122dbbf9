// A spore, which rides the air, lands, and sleeps until there's food under it and room to hatch.
import random { Rng }
import shading { Vec2, direction, noise }
import ../rules/strains { Strain }
import ./agar { Agar }
import ./dish
import ./field

const longest_sleep = 5 * 60 * dish.ticks_per_second
const hatching_chance = 0.06

// Many spores dry out in the air. `flight_left` is in ticks, and goes on falling while it sleeps.
// None ever lies where food can't reach it.
pub data Spore {
  strain: Strain,
  at: Vec2,
  was: Vec2,
  velocity: Vec2 = Vec2.zero(),
  flight_left: Int = 0,
  will_survive: Bool = true,
} where flight_left > 0 or field.can_be_brushed(at)

// The nearest place that's far enough from the wall for food to reach it.
pub fn resting_place(at: Vec2) -> Vec2 { dish.keep_inside(at, margin: 2) }

pub fn Spore.is_flying(self) -> Bool { @flight_left > 0 }

pub fn Spore.tick(edit self) {
  @was = @at
  @flight_left -= 1
  if not @is_flying() { return }

  // Neighbors meet the same eddies, so a cloud of spores curls into wisps.
  @velocity = @velocity.rotate(direction((noise(@at / 20) - 0.5) * 0.16))
  @at += @velocity * min(F32(@flight_left) / 20, 1)
  if not dish.has(@at) { @bounce() }

  // One that's over the wall is drawn back as it falls.
  @at += (resting_place(@at) - @at) / F32(@flight_left)
}

fn Spore.bounce(edit self) {
  outward = @at.normalize_or_zero()
  @velocity -= outward * (2 * max(@velocity.dot(outward), 0))
}

// Whether its next tick is its last, because it has dried out in the air or has slept too long.
pub spec fn Spore.is_about_to_die(self) -> Bool {
  if @will_survive { @flight_left <= -longest_sleep } else { @flight_left <= 1 }
}

pub fn Spore.is_lost(self) -> Bool {
  if @is_flying() { return false }
  not @will_survive or @flight_left < -longest_sleep
}

fn Spore.is_on_food(self, ground: Agar) -> Bool { ground.food.at(field.square_at(@at)) > 0.5 }

// Whether it has landed where it can't hatch until more food comes.
pub fn Spore.is_settled(self, ground: Agar) -> Bool { not @is_flying() and not @is_on_food(ground) }

pub fn Spore.hatches(self, ground: Agar, edit rng: Rng) -> Bool {
  not @is_flying() and @is_on_food(ground) and rng.chance(hatching_chance)
}
