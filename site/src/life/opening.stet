// The dish as the viewer first finds it. Famine has swept across it, so one side still has food,
// spirals are turning in the middle, and the other side already has slugs and stalks.
import math { tau }
import random { Rng }
import shading { Vec2, fract, noise, vec2 }
import ../rules/relay { Relay, Rest }
import ../rules/strains { ByStrain, Percent, Strain }
import ./amoeba { Amoeba }
import ./dish
import ./pioneers
import ./world { World }

const population = 11_000
const last_food = vec2(70, -66)
const last_food_reach: F32 = 36
const first_famine = vec2(-92, 100)
const first_famine_reach: F32 = 88
const wavelength: F32 = 24

// `winding` is 1 or -1, for the way that it turns.
data Spiral { core: Vec2, winding: F32 }

const spirals: List<Spiral> = [
  Spiral { core: vec2(-22, -28), winding: 1 },
  Spiral { core: vec2(42, 30), winding: -1 },
]

// Where each of the first slugs set out from, where it was heading, and whether it has fruited.
data Journey { from: Vec2, toward: Vec2, has_fruited: Bool }

const journeys: List<Journey> = [
  Journey { from: vec2(-44, 68), toward: vec2(-80, 38), has_fruited: true },
  Journey { from: vec2(-12, 80), toward: vec2(-52, 72), has_fruited: true },
  Journey { from: vec2(-30, 20), toward: vec2(-62, 58), has_fruited: false },
  Journey { from: vec2(20, 56), toward: vec2(-30, 84), has_fruited: false },
]

pub fn new(seed: Int, willingness: ByStrain<Percent> = strains.usual_willingness) -> World {
  var start = World(seed), rng = random.stream(seed, 1)
  start.willingness = willingness
  start.agar.feed(last_food, last_food_reach + 4)
  for journey in journeys { add_pioneer(edit start, journey, edit rng) }
  for _ in 0..population { add_amoeba(edit start, edit rng) }
  start.count_founders()

  // The signal needs a moment to build up behind the cells that are pulsing.
  for _ in 0..12 { start.tick() }
  start
}

// It adds none if the place that it picks is on the lawn, or in the corner that has emptied.
fn add_amoeba(edit start: World, edit rng: Rng) {
  at = dish.random_within(edit rng, dish.radius - 1)
  if (at - last_food).length() < last_food_reach - 3 { return }
  if (at - first_famine).length() < first_famine_reach + F32(rng.normal()) * 4 { return }
  cell = Amoeba(strain_at(at, edit rng), at, edit rng)
  hunger = if (at - last_food).length() < last_food_reach { 0 } else { amoeba.streams_after - 60 }
  start.add(Amoeba { ..cell, hunger, relay: Relay(rest_left: rest_at(at)) })
}

fn add_pioneer(edit start: World, journey: Journey, edit rng: Rng) {
  var cells = List<Strain>()
  for _ in 0..rng.between(400, 600) { cells.push(strain_at(journey.from, edit rng)) }

  var crawler = pioneers.slug_of(cells, start.willingness, journey.from, edit rng)
  pioneers.lead(edit crawler, journey.toward, edit start.agar)
  if journey.has_fruited {
    start.raise(pioneers.grown_stalk(crawler, edit rng))
  } else {
    start.let_loose(crawler)
  }
}

// Each strain is commoner in some parts of the dish, so that no two slugs are alike.
fn strain_at(at: Vec2, edit rng: Rng) -> Strain {
  if rng.chance(0.06 + 0.32 * F64(noise(at / 45 + 7))) { return :cheat }
  if rng.chance(0.15 + 0.75 * F64(noise(at / 45 + 20))) { :generous } else { :fair }
}

// Going once around a core passes every stage of the rest, so the wave there chases its own tail.
fn rest_at(at: Vec2) -> Rest {
  var turns: F32 = 0, nearest = 2 * dish.radius
  for spiral in spirals {
    offset = at - spiral.core
    turns += spiral.winding * offset.y.atan2(offset.x) / tau
    nearest = min(nearest, offset.length())
  }

  phase = fract(turns + nearest / wavelength)
  (phase * (relay.rest_ticks + 1)).to_int_clamped(0, relay.rest_ticks)
}
