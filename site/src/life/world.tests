import shading { vec2 }
import ../rules/ledger { Fates }
import ../rules/relay { Relay }
import ./opening
import ./pioneers
import ./samples { run_seconds, run_ticks, spores_by_strain }

test "a wave runs down a line of cells in order, and doesn't come back" {
  var world = World(1), pulsed = List<Int>()
  for k in 0..10 {
    world.add(Amoeba(:fair, vec2(F32(k) * 3, 0), edit world.rng))
  }

  expect world.amoebas[0].relay.call()
  for _ in 0..200 {
    // They're kept hungry enough to relay a wave, but not to start another.
    for edit cell in world.amoebas { cell.hunger = amoeba.starves_after }
    world.tick()
    for k, cell in world.amoebas {
      if cell.relay.ticks_rested() == 1 { pulsed.push(k) }
    }
  }

  expect pulsed == [0, 1, 2, 3, 4, 5, 6, 7, 8, 9]
}

fn untended(seed: Int = 1) -> World { World { ..World(seed), refills_itself: false } }

fn lone_cheat_on_food() -> World {
  var world = untended()
  world.add(Amoeba(:cheat, vec2(40, 0), edit world.rng))
  world.agar.feed(vec2(40, 0), 12)
  world
}

test "a cell breeds true until the food runs out, and its daughters then starve" {
  var world = lone_cheat_on_food()
  run_ticks(edit world, 400)
  expect 100 < world.amoebas.size < 250
  expect world.amoebas.all(cell => cell.strain == :cheat)
  expect world.amoebas.count(cell => cell.is_starving()) * 10 > world.amoebas.size * 9
}

test "a cell whose food is wiped away never divides, and dies alone" {
  var world = lone_cheat_on_food()
  world.agar.wipe(vec2(40, 0), 16)
  run_ticks(edit world, 900)
  expect world.amoebas.size == 1
  run_ticks(edit world, amoeba.dies_after - 900)
  expect world.amoebas.is_empty()
}

test "a spore sleeps until it's fed, and then hatches as its own strain" {
  var world = untended()
  world.spores.push(Spore { strain: :generous, at: vec2(5, 5), was: vec2(5, 5) })
  run_ticks(edit world, 200)
  expect world.amoebas.is_empty() and world.spores.size == 1

  world.agar.feed(vec2(5, 5), 12)
  run_ticks(edit world, 200)
  expect world.spores.is_empty()
  expect world.amoebas.count(cell => cell.strain == :generous) == world.amoebas.size > 0
}

test "every spore that's fed within five minutes hatches, and none does after that" {
  (seconds, hatchlings) = each((0, 3), (290, 3), (301, 0))
  var world = untended()
  for strain in Strain.all { world.sow(strain, 3, vec2(0, 0), 5) }
  run_seconds(edit world, seconds)

  // Only the spores are moved on, so that no hatchling divides.
  world.agar.feed(vec2(0, 0), 12)
  for _ in 0..180 { world.tick_spores() }
  expect world.spores.is_empty()
  for strain in Strain.all {
    expect world.amoebas.count(cell => cell.strain == strain) == hatchlings
  }
}

test "an empty dish gets a new lawn and all three strains, unless refills are turned off" {
  var world = World(1)
  world.refills_itself = false
  run_ticks(edit world, 100)
  expect world.amoebas.is_empty() and world.agar.food.amounts.all(amount => amount == 0)

  world.refills_itself = true
  run_ticks(edit world, 200)
  expect Strain.all.all(strain => world.amoebas.any(cell => cell.strain == strain))
}

test "a census counts each living cell by its strain and its stage" {
  var world = untended()
  expect Census(world).main_stage() is none and Census(world).share_of(:cheat) == 0

  for hunger in [0, 100, 100] {
    world.add(Amoeba { ..Amoeba(:cheat, vec2(0, 0), edit world.rng), hunger })
  }

  world.sow(:generous, 1, vec2(0, 0), 5)
  count = Census(world)
  expect Strain.all.map(strain => count.share_of(strain)) == [0.25, 0, 0.75]
  expect census.Stage.all.map(stage => count.share_at(stage)) == [0.25, 0.5, 0, 0, 0, 0.25]
  expect count.main_stage() == :pulsing
}

test "the history forgets what's more than twelve minutes old" {
  var world = untended()
  for minute in 0..=15 {
    world.ticks = minute * 1200
    world.tick()
  }

  expect world.history.counts.size == 13 and world.history.counts[0].tick == 3 * 1200
}

test "a mound that nobody joins makes no slug, and isn't charted as a failed stalk" {
  var world = untended()
  world.mounds.push(Mound(vec2(0, 0), edit world.rng))
  run_ticks(edit world, 600)
  expect world.mounds.is_empty() and world.history.fruitings.is_empty()
}

test "a cell can't cut its rest short by joining a slug and falling off again" {
  var world = untended(seed: each(1..=5))
  world.mounds.push(Mound(vec2(0, 0), edit world.rng))
  run_ticks(edit world, 169)

  // They join in the mound's last tick, with all of their rest ahead of them.
  for _ in 0..100 {
    cell = Amoeba(:fair, vec2(0, 0), edit world.rng)
    world.add(Amoeba { ..cell, hunger: 400, relay: Relay(rest_left: 40) })
  }

  for _ in 0..40 {
    expect world.amoebas.all(cell => cell.relay.rest_left > 0)
    world.tick()
  }

  run_ticks(edit world, 150)
  expect world.slugs[0].crew.joined.size == 100 and world.amoebas.size > 0
}

// The spores that a stalk held, and those that are lying on the agar once it has gone. So many of
// its cells serve that none dries out.
fn spores_held_and_landed(lamp_at: Vec2, seed: Int) -> (Int, Int) {
  var world = untended(seed: seed)
  (cells, willingness) = ([Strain.fair; 350], strains.by_strain<Percent>(_ => 70))
  world.let_loose(pioneers.slug_of(cells, willingness, lamp_at * 0.6, edit world.rng))
  while world.stalks.is_empty() {
    world.lamp.shine(lamp_at)
    world.tick()
  }

  run_ticks(edit world, 600)
  (world.ledger.of(:fair).spores, world.spores.count(flier => dish.has(flier.at)))
}

test "a stalk by the top wall keeps all of its spores, as one by the bottom wall does" {
  (held, landed) = spores_held_and_landed(vec2(0, each(94, -94)), 1)
  expect landed == held > 0
}

test "a stalk's spores are counted as rotted as it fruits, if it buckles, and never otherwise" {
  (volunteers, generous, cheat) = each(
    (
      24,
      Fates { joined: 30, stalk: 24, spores: 6, rotted: 6 },
      Fates { joined: 76, spores: 70, trail: 6, rotted: 70 },
    ),
    (25, Fates { joined: 30, stalk: 25, spores: 5 }, Fates { joined: 76, spores: 70, trail: 6 }),
  )
  var world = untended()
  world.let_loose(slug.with_volunteers(volunteers))

  // By the end, every spore that flew has dried out or slept too long.
  for _ in 0..7000 {
    world.tick()
    expect Strain.all.map(strain => world.ledger.of(strain)) == [generous, Fates {}, cheat]
  }

  expect world.stalks.is_empty() and world.spores.is_empty()
}

test "a fresh lawn brings 15 wild spores of each strain, however many the viewer has sown" {
  (sown, lying) = each((0, 0), (9980, 9980), (20_000, 10_000))
  var world = World(1)
  world.sow(:fair, sown, vec2(0, 0), 50)
  world.tick()
  expect spores_by_strain(world).values == [15, lying + 15, 15]
}

test "the next lawn waits for a spore that's in the air" {
  var world = World(1)
  world.spores.push(Spore { strain: :fair, at: vec2(5, 5), was: vec2(5, 5), flight_left: 50 })
  run_ticks(edit world, 49)
  expect world.refill is none
  world.tick()
  expect world.refill is not none
}

test "the next lawn waits for a spore that has enough food to hatch, and not for one on a crumb" {
  (food, waits) = each((F32(0.5), false), (F32(0.51), true))
  var world = World(1)
  world.sow(:fair, 1, vec2(5.5, 5.5), 0)
  world.agar.food.brush(vec2(5, 5), 3, (_, _) => food)
  world.tick()
  expect world.amoebas.is_empty() and (world.refill is none) == waits
}

test "if none will serve, all spores rot, and each lawn starts again from 15 of each strain" {
  set_time_limit(5m)
  var world = opening.new(2, willingness: strains.by_strain(_ => 0)), lawns = 0
  for _ in 0..5 * 60 * dish.ticks_per_second {
    had_lawn = world.refill is not none
    world.tick()
    if world.refill is not none and not had_lawn {
      expect spores_by_strain(world).values == [15, 15, 15]
      lawns += 1
    }
  }

  expect lawns >= 2
  for strain in Strain.all {
    row = world.ledger.of(strain)
    expect row.stalk == 0 and row.rotted == row.spores > 1000
  }
}

// The strain that takes this one's part, when they've all moved on by this many places.
fn stand_in(strain: Strain, places: Int) -> Strain { Strain.all[(Int(strain) + places) % 3] }

// Runs a dish through a generation, and stops as its next lawn comes. Each strain's cells and
// willingness are given to its stand-in. Returns all that then became of each part.
fn generation_played_by(places: Int, seed: Int) -> List<(Fates, Int)> {
  var world = World(seed)
  for strain in Strain.all {
    world.willingness.of(stand_in(strain, places)) = strain.willingness
  }

  for cell in opening.new(seed).amoebas {
    world.add(Amoeba { ..cell, strain: stand_in(cell.strain, places) })
  }

  // This is enough food and sowing to crowd the dish.
  world.agar.feed(vec2(0, 0), 100)
  for strain in Strain.all { world.sow(stand_in(strain, places), 2000, vec2(0, 0), 90) }
  while world.refill is none { world.tick() }

  cast = Strain.all.map(strain => stand_in(strain, places))
  cast.map(strain => (world.ledger.of(strain), spores_by_strain(world).of(strain)))
}

test "strains that swap their willingness and their start swap all that becomes of them" {
  set_time_limit(5m)
  usual = generation_played_by(0, 1)
  expect usual.all(((row, spores)) => row.joined > 1000 and spores > 100)
  for places in 1..=2 { expect generation_played_by(places, 1) == usual }
}

// A dish with this many well-fed amoebas, and 100 fresh spores among them.
fn crowded(amoebas: Int, seed: Int = 1) -> World {
  var world = untended(seed: seed)
  for k in 0..amoebas {
    world.add(Amoeba(Strain.all[k % 3], dish.random_within(edit world.rng, 90), edit world.rng))
  }

  world.sow(:cheat, 100, vec2(0, 0), 90)
  world
}

fn run_on_food(edit world: World, ticks: Int) {
  for _ in 0..ticks {
    world.agar.feed(vec2(0, 0), 200)
    world.tick()
  }
}

test "spores stay asleep in a crowded dish, and hatch once there's room" {
  var world = crowded(13_990)
  for _ in 0..5 * dish.ticks_per_second {
    run_on_food(edit world, 1)
    expect world.amoebas.size <= 14_000
  }

  asleep = world.spores.size
  expect world.amoebas.size == 14_000 and asleep >= 90

  // These fifty die in the next tick, even if they eat.
  for edit cell in world.amoebas[..50] { cell.hunger = 2 * amoeba.dies_after }
  run_on_food(edit world, 1)
  expect 0 < asleep - world.spores.size == world.amoebas.size - 13_950
}

test "a slug leaves its stragglers in a crowded dish, and nothing is removed to make room" {
  var world = crowded(14_000)
  world.let_loose(samples.slug_with(40, edit world.rng))
  while world.slugs[0].crew.trail.is_empty() { run_on_food(edit world, 1) }
  expect world.amoebas.size == 14_001

  run_on_food(edit world, 50)
  expect world.amoebas.size == 14_000 + world.slugs[0].crew.trail.size and world.spores.size == 100
}

test "a spore that waits for room still lasts just five minutes" {
  var world = crowded(14_000)
  world.agar.feed(vec2(0, 0), 200)
  for _ in 0..5 * 60 * dish.ticks_per_second { world.tick_spores() }
  expect world.spores.size == 100
  world.tick_spores()
  expect world.spores.is_empty() and world.amoebas.size == 14_000
}
