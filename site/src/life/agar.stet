// The jelly in the dish, and all that's on it which a cell can sense.
import shading { Vec2, smoothstep }
import ../rules/relay { Relay }
import ./field { Field, Square }

// `food` is the lawn of bacteria, which is 1 at its thickest. `crowd` is about how many loose
// amoebas there are in each square. Other modules can only add to the `signal` by `pour`.
pub type Agar {
  pub food: Field = Field(),
  pub readonly signal: Field = Field(),
  pub crowd: Field = Field(),
  pub slime: Field = Field(),
}
  claim every method except [pour, tick, wipe, hush] { identical(@signal, old @signal) }

pub fn Agar.new() -> Agar { Agar {} }

// The signal spreads several times a tick, so that a pulse can cross the gap between two streams.
const signal_spreads = 3
const signal_kept: F32 = 0.89
const crowd_kept: F32 = 0.8

// What an amoeba adds to the crowd in each tick, so that it comes to count as one.
pub const presence: F32 = 1 - crowd_kept

pub fn Agar.tick(edit self) {
  for _ in 0..signal_spreads { @signal.spread(signal_kept) }
  @crowd.spread(crowd_kept)
  @slime.fade(0.0013)
}

// Adds one tick's worth of a pulse, if the source is in the middle of one.
pub fn Agar.pour(edit self, source: Relay, square: Square, strength: F32) {
  if source.is_pulsing() { @signal.add(square, strength) }
}

// Spreads a circle of lawn, which thins out at its rim.
pub fn Agar.feed(edit self, at: Vec2, reach: F32) {
  @food.brush(at, reach, (amount, nearness) => max(amount, smoothstep(0, 0.3, nearness)))
}

pub fn Agar.smear(edit self, at: Vec2, reach: F32) {
  @slime.brush(at, reach, (amount, nearness) => max(amount, nearness))
}

// Swabs a circle clean of food and signal.
pub fn Agar.wipe(edit self, at: Vec2, reach: F32) {
  @food.brush(at, reach, (amount, nearness) => amount * smoothstep(0.2, 0, nearness))
  @hush(at, reach)
}

pub fn Agar.hush(edit self, at: Vec2, reach: F32) { @signal.brush(at, reach, (_, _) => 0) }
