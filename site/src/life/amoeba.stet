// One loose amoeba. It grazes and divides while there's food. When it starves, it relays the pulses
// that it hears and crawls toward their source.
import random { Rng }
import shading { Vec2, direction, smoothstep }
import ../rules/relay { Relay }
import ../rules/strains { Strain }
import ./agar { Agar }
import ./dish
import ./field { Field, Square }

// How many ticks a cell goes without food before it listens for pulses, starts its own, crawls
// toward them, and dies.
pub const starves_after = 50
pub const calls_after = 70
pub const streams_after = 300
pub const dies_after = 1000

// Food is measured in full squares of lawn.
const bite: F32 = 0.07
const food_to_divide: F32 = 1.85
const grazing_speed: F32 = 0.2

// A cell crawls for only the first part of its rest, so the back of a wave doesn't turn it around.
const surge_ticks = 16
const surge_speed: F32 = 0.26
const pulse_strength: F32 = 80

// The chance in each tick that a rested cell starts a wave of its own.
const call_chance = 0.00003

// Cells push apart where there are more than this many in a square.
const packed: F32 = 1.0

// `was` is where it stood a tick ago, and `hunger` is the number of ticks since it last ate.
// `quirk` is a random fraction that gives it a shape and a lifespan of its own.
pub data Amoeba {
  strain: Strain,
  at: Vec2,
  was: Vec2,
  heading: Vec2,
  relay: Relay = Relay(),
  hunger: Int = 0,
  eaten: F32 = 0,
  quirk: F32 = 0,
}

pub fn Amoeba.new(strain: Strain, at: Vec2, edit rng: Rng) -> Amoeba {
  Amoeba { strain, at, was: at, heading: dish.random_heading(edit rng), quirk: F32(rng.float()) }
}

pub fn Amoeba.is_starving(self) -> Bool { @hunger >= starves_after }
pub fn Amoeba.is_streaming(self) -> Bool { @hunger >= streams_after }

// How many more ticks it can go without food.
pub fn Amoeba.reserves(self) -> F32 { F32(dies_after - @hunger) - @quirk * 80 }

// Whether the next draw is the rare one that starts a wave. No signal has a say in that.
spec fn draws_a_call(rng: Rng) -> Bool {
  var dice = rng
  dice.chance(call_chance)
}

pub fn Amoeba.tick(edit self, edit ground: Agar, edit rng: Rng) {
  spec here = field.square_at(old @at)
  spec heard = old ground.signal

  claim @strain == old @strain

  // Nothing that a cell eats or hears cuts its rest short.
  claim if old @relay.rest_left > 0 { @relay.rest_left == old @relay.rest_left - 1 }

  // A rested cell begins a pulse for these two reasons, and for no other.
  claim if old @relay.rest_left == 0 {
    is_prompted = @is_starving() and heard.at(here) >= relay.threshold and heard.is_rising(here)
    calls_unprompted = @hunger >= calls_after and draws_a_call(old rng)
    @relay.rest_left == (if is_prompted or calls_unprompted { relay.rest_ticks } else { 0 })
  }

  // It pours signal where it stands during its pulse, and at no other time or place.
  claim if @relay.is_pulsing() {
    identical(ground.signal, heard.plus(here, pulse_strength))
  } else {
    identical(ground.signal, heard)
  }

  square = field.square_at(@at)
  @was = @at
  @hunger += 1
  ground.crowd.add(square, agar.presence)
  @eat(edit ground, square)
  @listen(edit ground, square, edit rng)
  if not @is_starving() { @forage(ground, square, edit rng) }

  pressure = (ground.crowd.at(square) - packed).clamp(0, 4) * 0.02
  @at = dish.keep_inside(@at + @heading * @speed() - ground.crowd.slope(square) * pressure)
}

// A crumb only puts off hunger a little, so it takes a real meal to call a cell out of a stream.
fn Amoeba.eat(edit self, edit ground: Agar, square: Square) {
  if ground.food.at(square) < bite { return }
  ground.food.add(square, -bite)
  @eaten += bite
  @hunger = @hunger * 3 / 4
}

// Splits off a daughter, if the cell has eaten enough.
pub fn Amoeba.divide(edit self, edit rng: Rng) -> Amoeba? {
  claim @strain == old @strain and @relay == old @relay
  claim if result is some(daughter) { daughter.strain == @strain }

  // A daughter is born silent, and is too well fed to listen until her mother's rest has ended.
  claim if result is some(daughter) {
    daughter.relay.rest_left == 0
      and daughter.hunger + @relay.rest_left < min(starves_after, calls_after)
  }

  if @eaten < food_to_divide { return none }
  @eaten = 0
  Amoeba(@strain, @at, edit rng)
}

fn Amoeba.forage(edit self, ground: Agar, square: Square, edit rng: Rng) {
  wandering = @heading.rotate(direction(F32(rng.float()) - 0.5))
  lure = ground.food.slope(square) - ground.crowd.slope(square)
  @heading = (wandering + lure).normalize() else wandering
}

fn Amoeba.listen(edit self, edit ground: Agar, square: Square, edit rng: Rng) {
  has_called = @hunger >= calls_after and rng.chance(call_chance) and @relay.call()
  if not has_called { _ = @hear(ground.signal, square) }

  // It takes its bearing while the wave is at its steepest, just before its own pulse hides it.
  if @relay.ticks_rested() == relay.delay_ticks - 1 {
    source = ground.signal.slope(square).normalize_or_zero()
    @heading = (source + @heading * 0.6).normalize() else @heading
  }

  ground.pour(@relay, square, pulse_strength)
}

// Returns whether it relays a pulse. Like a nose, a cell gets used to what's around it, so it
// doesn't hear a signal that's fading.
fn Amoeba.hear(edit self, signal: Field, square: Square) -> Bool {
  spec is_able = signal.at(square) >= relay.threshold and old @relay.rest_left == 0
  claim result == (is_able and @is_starving() and signal.is_rising(square))

  @relay.hear(if @is_starving() and signal.is_rising(square) { signal.at(square) } else { 0 })
}

// Cells near a mound stick to those ahead, and are towed in. `strength` runs from 0 to 1.
pub fn Amoeba.be_drawn(edit self, toward: Vec2, strength: F32) {
  claim @strain == old @strain and @relay == old @relay

  inward = (toward - @at).normalize_or_zero()
  @heading = (@heading + inward * (strength * 0.3)).normalize() else inward
  @at += inward * (strength * 0.08)
}

fn Amoeba.speed(self) -> F32 {
  if not @is_starving() { return grazing_speed }
  if @relay.ticks_rested() >= surge_ticks { return 0 }
  surge_speed * smoothstep(streams_after, streams_after + 200, F32(@hunger))
}
