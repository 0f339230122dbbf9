// Drops of dew, which fall from the lid and wash the signal away where they land. A wave only ever
// spreads as a ring until something cuts it. Then each loose end curls up into a spiral.
import shading { Vec2 }
import ./agar { Agar }

pub const reach: F32 = 25

// This is long enough to drown the pulses that were already on their way.
const washing_ticks = 12
const drying_ticks = 400

pub data Dew { at: Vec2, age: Int = 0 }

pub fn Dew.tick(edit self, edit ground: Agar) {
  @age += 1
  if @age <= washing_ticks { ground.hush(@at, reach) }
}

pub fn Dew.is_dry(self) -> Bool { @age >= drying_ticks }
