// Drops of dew, which fall from the lid and wash the signal away where they land. A wave only ever
// spreads as a ring until something cuts it. Then each loose end curls up into a spiral.
import shading { Vec2 }
import ./agar { Agar }
import ./amoeba { Amoeba }
import ./dish

pub const reach: F32 = 22
pub const tries_per_tick = 4

// This is long enough to drown the pulses that were already on their way.
const washing_ticks = 12
const drying_ticks = 150

pub data Dew { at: Vec2, age: Int = 0 }

// Dew is aimed at the first waves of a famine, so that each generation gets a few large spirals.
// The wave has to run on past the drop's edge, or it would be drowned and leave no loose ends.
pub fn would_cut_wave(target: Amoeba, loose: [Amoeba], fallen: [Dew]) -> Bool {
  target.relay.is_pulsing()
    and 120 < target.hunger < 235
    and target.at.length() < dish.radius - reach
    and fallen.all(drop => (drop.at - target.at).length() > 3 * reach)
    and loose.count(
      cell => cell.relay.is_pulsing() and 0 < (cell.at - target.at).length() - reach < 10
    ) >= 20
}

pub fn Dew.tick(edit self, edit ground: Agar) {
  @age += 1
  if @age <= washing_ticks { ground.hush(@at, reach) }
}

pub fn Dew.is_dry(self) -> Bool { @age >= drying_ticks }
