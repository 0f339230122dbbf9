// A fruiting body. If enough cells serve, it lifts the rest and lets them blow away as spores.
// Otherwise it buckles, and they rot where they fall.
import math { tau }
import random { Rng }
import shading { Vec2, direction, mix, sin, smoothstep, vec2 }
import ../rules/fates { Cell, Outcome, number_of }
import ../rules/strains { Strain }
import ./dish
import ./seat { Seat }
import ./slug { Slug }
import ./spore { Spore }

// Its ages, in ticks, when each stage begins.
const rises_at = 30
const buckles_at = 90
const ripe_at = 240
const bare_at = 310
const gone_at = 430

// A stem's shape. `bend` is the angle by which its top is off the vertical, as seen from its foot.
pub data Stem { foot: Vec2, length: F32, bend: F32 }

// The place that's this fraction of the way up. Up is drawn toward the top of the dish.
pub fn Stem.point(self, up: F32) -> Vec2 {
  @foot + direction(@bend * up - tau / 4) * (@length * up)
}

// It flares into a disk at the foot.
pub fn Stem.half_width(self, up: F32) -> F32 {
  @length * (0.02 + (1 - up) * 0.022 + (1 - up).powi(12) * 0.07)
}

// `last_stem` is its shape a tick ago. `released` counts the spores that have blown away, from the
// start of the outcome's list.
pub type Stalk {
  pub readonly outcome: Outcome,
  pub readonly seats: List<Seat>,
  pub readonly foot: Vec2,
  pub readonly last_stem: Stem,
  lean: F32,
  age: Int = 0,
  released: Size = 0,
}
  claim @released <= @outcome.spores.size
  // No spore ever gets away from a stalk that can't stand.
  claim @released == 0 or @outcome.can_stand()

pub fn Stalk.new(take crawler: Slug, edit rng: Rng) -> Stalk {
  claim result.outcome.joined == crawler.crew.joined and result.outcome.trail == crawler.crew.trail
  claim every strain: Strain {
    number_of(strain, result.outcome.stalk) + number_of(strain, result.outcome.spores)
      == number_of(strain, crawler.crew.aboard)
  }

  foot = crawler.tip().mix(crawler.middle(), 0.4)
  Stalk {
    foot,
    last_stem: Stem { foot, length: 0, bend: 0 },
    outcome: crawler.crew.fruit(),
    seats: crawler.seats,
    lean: F32(rng.float()) * 0.5 - 0.25,
  }
}

fn Stalk.progress(self, from: F32, to: F32) -> F32 { smoothstep(from, to, F32(@age)) }

// Each of these goes from 0 to 1 as that happens.
pub fn Stalk.risen(self) -> F32 { @progress(rises_at, rises_at + 85) }
pub fn Stalk.faded(self) -> F32 { @progress(bare_at, gone_at) }

pub fn Stalk.fallen(self) -> F32 {
  if @outcome.can_stand() { 0 } else { @progress(buckles_at, buckles_at + 35).powi(2) }
}

pub fn Stalk.rotted(self) -> F32 { @fallen() * @progress(buckles_at + 50, bare_at) }

pub fn Stalk.is_spent(self) -> Bool { @age >= bare_at }
pub fn Stalk.is_gone(self) -> Bool { @age >= gone_at }
pub fn Stalk.spores_held(self) -> [Cell] { @outcome.spores[@released..] }

pub spec fn Stalk.spores_to_come(self) -> [Cell] {
  if @outcome.can_stand() { @spores_held() } else { [] }
}

// Half of the head's width and height. One that has fallen spreads into a puddle.
pub fn Stalk.head_size(self) -> Vec2 {
  vec2(1, 1).mix(vec2(1.5, 0.7), @fallen()) * seat.heap_radius(@spores_held().size)
}

pub fn Stalk.stem(self) -> Stem {
  height = seat.heap_radius(@seats.size) * (1 + F32(@outcome.service()) / 12)
  upright = @lean + sin(F32(@age) * 0.06 + @lean * 40) * 0.05
  Stem {
    foot: @foot,
    length: min(height, 32) * @risen(),
    bend: mix(upright, if @lean < 0 { -1.6 } else { 1.6 }, @fallen() + @faded() * 0.2),
  }
}

pub fn Stalk.tick(edit self) {
  claim @outcome == old @outcome and @released == old @released

  @last_stem = @stem()
  @age += 1
  (stem, risen) = (@stem(), @risen())
  haste = mix(0.09, 0.8, risen)
  for cell in @outcome.stalk {
    edit place = @seats[cell.number]

    // More of them go near the foot, where the stem is thicker.
    up = place.rank * place.rank.sqrt()
    place.slide(stem.point(up) + vec2((place.side - 0.5) * 1.5 * stem.half_width(up), 0), haste)
  }

  (top, size) = (stem.point(1), @head_size())
  for cell in @outcome.spores[@released..] {
    edit place = @seats[cell.number]
    place.slide(top + place.in_disk() * size, haste)
  }
}

// Ends its life early, so that all of its spores are due.
pub fn Stalk.cut(edit self) { @age = gone_at }

// Lets go of the next spore, if one is due.
pub fn Stalk.release(edit self, wind: Vec2, edit rng: Rng) -> Spore? {
  claim @outcome == old @outcome
  claim match result {
    some(flier) =>
      @released == old @released + 1 and flier.strain == @outcome.spores[old @released].strain
    none => @released == old @released
  }

  // By the time that it's spent, all of them are due.
  claim if result is none and @is_spent() { @spores_to_come().is_empty() }

  cell = try @spores_held().first()
  is_due = @released * (bare_at - ripe_at) < @outcome.spores.size * (@age - ripe_at)
  if not is_due or not @outcome.can_stand() { return none }
  @released += 1

  // The more cells that served, the longer the spores fly and the more of them survive.
  service = @outcome.service()
  at = @seats[cell.number].at
  Spore {
    strain: cell.strain,
    at,
    was: at,
    velocity: wind + dish.random_within(edit rng, 1.3),
    flight_left: 20 + service + rng.below(110),
    will_survive: rng.chance((F64(service - 22) / 30.0).powi(2)),
  }
}
