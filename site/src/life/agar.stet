// The jelly in the dish, and all that's on it which a cell can sense.
import ./field { Field }

// `crowd` is about how many loose amoebas there are in each square.
pub data Agar { signal: Field = Field(), crowd: Field = Field() }

// The signal spreads several times a tick, so that a pulse can cross the gap between two streams.
const signal_spreads = 3
const signal_kept: F32 = 0.89
const crowd_kept: F32 = 0.8

// What an amoeba adds to the crowd in each tick, so that it comes to count as one.
pub const presence: F32 = 1 - crowd_kept

pub fn Agar.tick(edit self) {
  for _ in 0..signal_spreads { @signal.spread(signal_kept) }
  @crowd.spread(crowd_kept)
}
