// Harvests of whole dishes, without the page.
import shading { Vec2 }
import ../page/tools { Dab }
import ../rules/ledger { Fates }
import ../rules/record { Generation }
import ../rules/strains { ByStrain, Strain }
import ./agar { Agar }
import ./census { Census }
import ./dish
import ./opening
import ./samples { finished, run_seconds, started }
import ./world { World }

fn first_survivors(now: World) -> [Int; 3] {
  now.record.generations()[0].survivors?.values else panic("generation 1 has ended")
}

// Whether the dish has nothing in it but this many spores of each strain, which have landed.
fn has_only_spores(now: World, counts: [Int; 3]) -> Bool {
  now.amoebas.size + now.mounds.size + now.slugs.size + now.stalks.size + now.dewdrops.size == 0
    and now.agar == Agar()
    and now.spores.all(
      flier => dish.has(flier.at) and flier.flight_left == 0 and flier.will_survive
    )
    and Census(now).strains.values == counts
}

test "a harvest before any stalk keeps only what was sown, and the wild spores then come" {
  (wild, dabs, founders) =
    each((true, 0, [15, 15, 15]), (true, 1, [15, 18, 15]), (false, 1, [0, 3, 0]))
  var now = started([100, 100, 100], 3, wild: wild)
  run_seconds(edit now, 20)
  for _ in 0..dabs {
    Dab { tool: :sow, strain: :fair, at: Vec2.zero() }.apply(edit now)
  }

  now.harvest()
  expect first_survivors(now) == [0, 3 * dabs, 0] and now.record.earlier[0].is_touched
  expect now.record.latest == Generation { began: 400, founders: ByStrain { values: founders } }
  expect has_only_spores(now, founders)
}

test "the spores on stalks and in the air dry out as they would have, and no fate changes" {
  set_time_limit(5m)
  var now = started([100, 100, 100], 2)
  while now.record.latest.stood < 22 or now.record.latest.buckled < 1 { now.tick() }
  before = copy now.record.latest
  now.harvest()

  [generous, fair, cheat] = first_survivors(now)
  expect 200 <= generous <= 330 and 380 <= fair <= 540 and 580 <= cheat <= 780
  expect Generation { ..now.record.earlier[0], survivors: none, is_touched: false } == before
  expect now.ledger == before.fates and has_only_spores(now, [generous, fair, cheat])
  for (right, down) in [(true, true), (true, false), (false, true), (false, false)] {
    quarter = now.spores.count(flier => (flier.at.x > 0, flier.at.y > 0) == (right, down))
    expect quarter * 5 > now.spores.size
  }
}

test "once the stalks are bare, a harvest has just the survivors that waiting would have" {
  set_time_limit(5m)
  var now = started([100, 100, 100], 1)
  while now.record.latest.stood < 22 or not now.stalks.all(body => body.is_spent()) { now.tick() }
  expect now.spores.any(flier => flier.is_flying() and not flier.will_survive)

  waited = finished(now)
  now.harvest()
  expect first_survivors(now) == first_survivors(waited)
  expect now.record.ending() == :completed and has_only_spores(now, first_survivors(now))
}

test "no spore comes from a stalk that's about to buckle" {
  set_time_limit(5m)
  var now = started([0, 0, 300], 10)
  while now.record.latest.buckled < 23 { now.tick() }
  expect now.stalks.any(body => body.fallen() == 0)

  now.harvest()
  cheats = now.record.latest.fates.of(:cheat)
  expect first_survivors(now) == [0, 0, 0] and (cheats.spores, cheats.rotted) == (9240, 9240)
  expect now.record.ending() == :died_out and has_only_spores(now, [0, 0, 0])
}

test "the cells of a mound or a slug that's washed away are left on the trail" {
  var now = opening.new(1)
  while not now.mounds.any(heap => heap.crew.joined.size > 0) { now.tick() }
  expect now.slugs.any(crawler => crawler.crew.trail.size > 0) and not now.dewdrops.is_empty()

  before = copy now
  now.harvest()
  ended = now.record.earlier[0]
  for strain in Strain.all {
    crews = before.mounds.map(heap => heap.crew) + before.slugs.map(crawler => crawler.crew)
    washed = crews.sum(crew => (crew.aboard + crew.trail).count(cell => cell.strain == strain))
    was = before.ledger.of(strain)
    expect ended.fates.of(strain)
      == Fates { ..was, joined: was.joined + washed, trail: was.trail + washed }
    expect first_survivors(now)[Int(strain)] <= was.spores
  }

  expect now.ledger == ended.fates and now.history.fruitings == before.history.fruitings
  expect (ended.stood, ended.buckled) == (before.record.latest.stood, before.record.latest.buckled)
  expect has_only_spores(now, now.record.latest.founders.values)
}

test "a harvest does nothing while a lawn grows, while fresh food is off, or in a finished dish" {
  (seconds, refills, is_finished) = each((2, true, false), (5, false, false), (5, true, true))
  var now = started([100, 100, 100], 1)
  run_seconds(edit now, seconds)
  now.refills_itself = refills
  if is_finished { now.harvest() }
  expect not now.can_harvest() and now.is_finished() == is_finished

  before = copy now
  now.harvest()
  expect now.record == before.record and now.agar == before.agar and now.spores == before.spores
  expect Census(now) == Census(before)
}

test "a harvest keeps every spore, even past the limit on sowing" {
  var now = World(1)
  now.sow(:fair, 10_000, Vec2.zero(), 50)
  now.harvest()
  expect first_survivors(now) == [0, 10_000, 0] and has_only_spores(now, [15, 10_015, 15])
}
