// The proofs take a tick one step at a time. These tests watch whole ticks from outside, and follow
// each cell of the first dish until its generation is over, with and without a viewer's meddling.
import random
import shading { Vec2 }
import ../rules/fates { Cell }
import ../rules/ledger { Fates }
import ../rules/relay { Relay }
import ../rules/strains { Strain, by_strain }
import ./amoeba { Amoeba }
import ./dish
import ./field
import ./opening
import ./pioneers
import ./samples
import ./stalk { Stalk }
import ./world { World }

// Shows `check` the world before and after each tick, and returns it once the last stalk has gone.
// Until the tick `meddles_until`, it uses the tools at random between ticks.
fn watch_generation(meddles_until: Int, check: fn(World, World)) -> World {
  var now = opening.new(1), rng = random.new(1)
  now.refills_itself = false

  // With fewer servers than usual, some stalks buckle even in the first generation.
  now.willingness.of(:generous) = 35
  now.willingness.of(:fair) = 28
  while now.amoebas.size + now.mounds.size + now.slugs.size + now.stalks.size > 0 {
    expect now.ticks < 3000
    if now.ticks < meddles_until and rng.chance(0.2) {
      samples.random_dab(edit rng, 110).apply(edit now)
    }

    before = copy now
    now.tick()
    check(before, now)
  }

  now
}

// Each amoeba from before a tick, in order, with what it is now unless it has gone. `new` has those
// that weren't there before.
data Changes { followed: List<(Amoeba, Amoeba?)>, new: List<Amoeba> }

// A cell has no name, but no other has both its quirk and its place.
fn mark(cell: Amoeba, at: Vec2) -> (u32, u32, u32) { (cell.quirk.bits(), at.x.bits(), at.y.bits()) }

fn changes(before: World, now: World) -> Changes {
  var unseen = Map.of(now.amoebas, cell => (mark(cell, cell.was), cell))
  expect unseen.size == now.amoebas.size
  followed = before.amoebas.map(cell => (cell, unseen.swap_remove(mark(cell, cell.at))))
  Changes { followed, new: unseen.values() }
}

const pulsing = Relay(rest_left: 35)

fn will_pour(source: Relay) -> Bool { 33 <= source.rest_left <= 36 }

test "through a generation, every rest runs its course, and all signal comes from pulses" {
  set_time_limit(5m)
  var relays = 0, calls = 0, chances_to_call = 0
  _ = watch_generation(each(0, 600), (before, now) => {
    var model = copy before.agar
    for (cell, later) in changes(before, now).followed {
      square = field.square_at(cell.at)
      is_loud =
        model.signal.at(square) >= 1 and model.signal.at(square) > model.signal.before[square]
      if will_pour(cell.relay) { model.pour(pulsing, square, 80) }

      next = later else continue
      if cell.relay.rest_left > 0 {
        expect next.relay.rest_left == cell.relay.rest_left - 1
      } else if is_loud and next.hunger >= 50 {
        expect next.relay.rest_left == 40
        relays += 1
      } else if next.hunger < 70 {
        expect next.relay.rest_left == 0
      } else {
        expect next.relay.rest_left is 0 | 40
        chances_to_call += 1
        if next.relay.rest_left > 0 { calls += 1 }
      }
    }

    for heap in before.mounds {
      if will_pour(heap.relay) { model.pour(pulsing, field.square_at(heap.at), 900) }
    }

    var dewdrops = copy before.dewdrops
    for edit drop in dewdrops { drop.tick(edit model) }
    model.tick()
    expect now.agar.signal == model.signal
  })

  // A cell that could call unprompted does so about three times in 100,000.
  expect relays > 50_000
  expect chances_to_call < calls * 100_000 < chances_to_call * 6
}

fn tally(cells: [Cell], strain: Strain) -> Int { cells.count(cell => cell.strain == strain) }

fn joined_so_far(source: World, strain: Strain) -> Int {
  source.mounds.sum(heap => tally(heap.crew.joined, strain))
    + source.slugs.sum(crawler => tally(crawler.crew.joined, strain))
    + source.ledger.of(strain).joined
}

fn is_dying(cell: Amoeba) -> Bool { Amoeba { ..cell, hunger: cell.hunger + 1 }.reserves() <= 0 }

test "through a generation, each cell that leaves the agar alive meets one fate" {
  set_time_limit(5m)

  // The dish has run for a moment when it opens, and only a straggler is this hungry by then.
  fallen = opening.new(1).amoebas.filter(cell => cell.hunger > 700)
  var stragglers = by_strain(strain => fallen.count(cell => cell.strain == strain))
  var flown = by_strain(_ => 0), bodies = List<Stalk>()
  last = watch_generation(each(0, 600), (before, now) => {
    Changes { followed, new } = changes(before, now)
    joiners = followed.filter(((cell, later)) => later is none and not is_dying(cell))
    for strain in Strain.all {
      expect joiners.count(((cell, _)) => cell.strain == strain)
        == joined_so_far(now, strain) - joined_so_far(before, strain)

      // A cell that's born or hatched isn't hungry, and a spore only flies as it leaves its stalk.
      stragglers.of(strain) += new.count(cell => cell.strain == strain and cell.hunger > 0)
      flown.of(strain) += now.spores.count(
        flier => flier.strain == strain and flier.flight_left > 0
      ) - before.spores.count(flier => flier.strain == strain and flier.flight_left > 1)
    }

    for body in now.stalks {
      if not bodies.any(seen => seen.foot == body.foot) { bodies.push(body) }
    }
  })

  standing = bodies.filter(body => body.outcome.stalk.size * 3 >= body.outcome.spores.size)
  expect 0 < standing.size < bodies.size
  expect last.history.fruitings.size == bodies.size
  expect last.history.fruitings.count(one => one.stood) == standing.size
  for strain in Strain.all {
    stalk = bodies.sum(body => tally(body.outcome.stalk, strain))
    spores = bodies.sum(body => tally(body.outcome.spores, strain))
    trail = stragglers.of(strain)
    expect trail > 0

    // Whatever the table doesn't call rotted really did leave on the wind.
    (joined, rotted) = (stalk + spores + trail, spores - flown.of(strain))
    expect last.ledger.of(strain) == Fates { joined, stalk, spores, trail, rotted }
    expect flown.of(strain) == standing.sum(body => tally(body.outcome.spores, strain))
  }
}

type Excess = Int where -40 <= it <= 40
type Sown = Int where 0 <= it <= 400

test "in a crowd, only stragglers take the count past 14,000, and no cell is removed or changed" (
  seed: u8,
  excess: Excess,
  sown: Sown,
) {
  set_time_limit(5m)
  var now = World(seed), rng = random.new(seed)
  for _ in 0..14_000 + excess {
    cell = Amoeba(Strain.all[rng.below(3)], dish.random_within(edit rng, 90), edit rng)

    // A few are about to die, and a few to divide.
    hunger = if rng.chance(0.002) { 900 + rng.below(100) } else { 0 }
    now.add(Amoeba { ..cell, hunger, eaten: F32(rng.float()) * 1.2 })
  }

  var crawler = samples.slug_with(40, edit rng)
  pioneers.lead(edit crawler, Vec2.zero(), edit now.agar)
  now.let_loose(crawler)
  now.agar.feed(Vec2.zero(), 70)
  now.sow(Strain.all[rng.below(3)], sown, Vec2.zero(), 90)
  for _ in 0..20 {
    before = copy now
    now.tick()
    Changes { followed, new } = changes(before, now)
    for (cell, later) in followed {
      if later is some(next) { expect next.strain == cell.strain } else { expect is_dying(cell) }
    }

    stragglers = now.slugs[0].crew.trail.size - before.slugs[0].crew.trail.size
    if new.size > stragglers { expect now.amoebas.size - stragglers <= 14_000 }
  }
}
