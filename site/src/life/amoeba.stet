// One loose amoeba. When it starves, it relays the pulses it hears and crawls toward their source.
import random { Rng }
import shading { Vec2, smoothstep }
import ../rules/relay { Relay }
import ../rules/strains { Strain }
import ./agar { Agar }
import ./dish
import ./field { Square }

// How many ticks a cell goes without food before it listens for pulses, starts its own, and crawls
// toward them.
pub const starves_after = 50
pub const calls_after = 90
pub const streams_after = 200

// A cell crawls for only the first part of its rest, so the back of a wave doesn't turn it around.
const surge_ticks = 16
const surge_speed: F32 = 0.2
const pulse_strength: F32 = 80

// The chance in each tick that a rested cell starts a wave of its own.
const call_chance = 0.00005

// Cells push apart where there are more than this many in a square.
const packed: F32 = 1.0

// `was` is where it stood a tick ago, and `hunger` is the number of ticks since it last ate.
// `quirk` is a random fraction that gives it a shape of its own.
pub data Amoeba {
  strain: Strain,
  at: Vec2,
  was: Vec2,
  heading: Vec2,
  relay: Relay = Relay(),
  hunger: Int = 0,
  quirk: F32 = 0,
}

pub fn Amoeba.new(strain: Strain, at: Vec2, edit rng: Rng) -> Amoeba {
  Amoeba { strain, at, was: at, heading: dish.random_heading(edit rng), quirk: F32(rng.float()) }
}

pub fn Amoeba.is_starving(self) -> Bool { @hunger >= starves_after }

pub fn Amoeba.tick(edit self, edit ground: Agar, edit rng: Rng) {
  square = field.square_at(@at)
  @was = @at
  @hunger += 1
  ground.crowd.add(square, agar.presence)
  if @is_starving() { @listen(edit ground, square, edit rng) }
  @at = dish.keep_inside(@at + @stream(ground, square))
}

fn Amoeba.listen(edit self, edit ground: Agar, square: Square, edit rng: Rng) {
  // Like a nose, a cell gets used to what's around it, so it doesn't hear a signal that's fading.
  heard = if ground.signal.is_rising(square) { ground.signal.at(square) } else { 0 }
  has_relayed = @relay.hear(heard)
  if not has_relayed and @hunger >= calls_after and rng.chance(call_chance) { _ = @relay.call() }

  // It takes its bearing while the wave is at its steepest, just before its own pulse hides it.
  if @relay.ticks_rested() == relay.delay_ticks - 1 {
    source = ground.signal.slope(square).normalize_or_zero()
    @heading = (source + @heading * 0.6).normalize_or_zero()
  }

  if @relay.is_pulsing() { ground.signal.add(square, pulse_strength) }
}

pub fn Amoeba.is_surging(self) -> Bool { @relay.ticks_rested() < surge_ticks }

fn Amoeba.stream(self, ground: Agar, square: Square) -> Vec2 {
  pressure = (ground.crowd.at(square) - packed).clamp(0, 4) * 0.02
  surge = if @is_surging() {
    surge_speed * smoothstep(streams_after, streams_after + 200, F32(@hunger))
  } else {
    0
  }

  @heading * surge - ground.crowd.slope(square) * pressure
}
