// These tests watch whole dishes from outside, and check the record against what they saw.
import random
import shading { Vec2 }
import ../page/tools { Dab, Tool }
import ../rules/ledger { Fates }
import ../rules/record { Generation }
import ../rules/strains { Strain, by_strain }
import ./opening
import ./samples { random_dab, spores_by_strain }
import ./world { World }

fn run_to_generation(edit now: World, number: Int) {
  while now.record.number() < number { now.tick() }
}

test "the opening dish's ready-made stalks belong to generation 1, and so do all its living cells" {
  start = opening.new(1)
  first = start.record.latest
  expect start.record.number() == 1 and first.survivors is none
  expect (first.stood, first.buckled) == (2, 0) and first.willingness.values == [65, 40, 2]
  expect first.fates.of(:generous) == Fates { joined: 224, stalk: 138, spores: 86 }
  for strain in Strain.all {
    expect first.founders.of(strain)
      == start.amoebas.count(cell => cell.strain == strain)
        + start.slugs.sum(crawler => crawler.crew.aboard.count(cell => cell.strain == strain))
        + first.fates.of(strain).spores
  }
}

fn gain(now: Fates, before: Fates) -> Fates {
  Fates {
    joined: now.joined - before.joined,
    stalk: now.stalk - before.stalk,
    spores: now.spores - before.spores,
    trail: now.trail - before.trail,
    rotted: now.rotted - before.rotted,
  }
}

test "each generation has the fates, stalks, survivors and founders that were seen in the dish" {
  set_time_limit(5m)
  var now = opening.new(3, willingness: by_strain(_ => 27)), rng = random.new(1)
  var fates_before = by_strain(_ => Fates {}), fruitings_before = 0
  for number in 1..=3 {
    (began, willingness) = (now.record.latest.began, copy now.willingness)
    while now.record.number() == number {
      if now.ticks < began + 300 and rng.chance(0.2) {
        dab = random_dab(edit rng, 110)
        dab.apply(edit now)
        now.willingness.of(dab.strain) = rng.between(22, 30)
      }

      now.tick()
    }

    (ended, next) = (now.record.earlier[number - 1], now.record.latest)
    fruitings = now.history.fruitings[fruitings_before..]
    expect ended.willingness == willingness and next.began == now.ticks
    expect ended.stood == fruitings.count(one => one.stood) > 0
    expect ended.buckled == fruitings.count(one => not one.stood) > 0
    expect ended.survivors == by_strain(strain => spores_by_strain(now).of(strain) - 15)
    expect next == Generation {
      began: now.ticks,
      willingness: now.willingness,
      founders: spores_by_strain(now),
    }

    for strain in Strain.all {
      expect ended.fates.of(strain) == gain(now.ledger.of(strain), fates_before.of(strain))
    }

    fates_before = by_strain(strain => now.ledger.of(strain))
    fruitings_before = now.history.fruitings.size
  }
}

test "a generation waits for its lawn to grow, even if its spores are wiped clean of food" {
  var now = World(1)
  run_to_generation(edit now, 2)
  while now.record.number() == 2 {
    now.tick()
    now.agar.wipe(Vec2.zero(), 200)
  }

  expect now.record.latest.began == 1 + 45 + 1
}

test "every tool but Move touches the generation that it's used in, and not the next" {
  tool = each(Tool.all)
  var now = World(1)
  Dab { tool, strain: :fair, at: Vec2.zero() }.apply(edit now)
  run_to_generation(edit now, 2)
  expect now.record.generations().map(one => one.is_touched) == [tool != :move, false]
}

test "a slider or the food switch touches a generation, even if it's put back" {
  (cheat, refills, is_touched) = each((2, true, false), (3, true, true), (2, false, true))
  var now = World(1), moved = strains.usual_willingness
  moved.of(:cheat) = cheat
  now.set_controls(moved, refills)
  now.set_controls(strains.usual_willingness, true)
  expect now.record.latest.is_touched == is_touched
}
