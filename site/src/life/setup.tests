import math { tau }
import shading { Vec2, direction }
import ../page/tools { Dab, Tool }
import ../rules/ledger { Fates }
import ../rules/record { Ending, Generation }
import ../rules/strains { Strain, by_strain }
import ./census { Census }
import ./dish
import ./samples { finished, run_seconds, run_ticks, started }

fn survivors_of(one: Generation) -> ByStrain<Int> { one.survivors else panic("it has ended") }

test "an experiment starts with a growing lawn, and just its founders, scattered as spores" {
  founders = each([Founders(1000), 1000, 1000], [Founders(270), 0, 30])
  var now = started(founders, 5, wild: true)
  expect now.record.latest.founders.values == founders.map(count => Int(count))
  expect Census(now).strains == now.record.latest.founders
    and Census(now).share_at(:dispersing) == 1
  expect now.spores.all(flier => dish.has(flier.at) and not flier.is_flying())
  for (right, down) in [(true, true), (true, false), (false, true), (false, false)] {
    quarter = now.spores.count(flier => (flier.at.x > 0, flier.at.y > 0) == (right, down))
    expect quarter * 6 > now.spores.size
  }

  expect now.agar.food.amounts.all(amount => amount == 0)
  run_ticks(edit now, 20)
  expect now.agar.food.amounts.count(amount => amount == 1) > 1000
}

test "the dish number fixes the luck" {
  places =
    [1, 1, 2].map(number => started([5, 5, 5], 1, number: number).spores.map(flier => flier.at))
  expect places[0] == places[1] and places[0] != places[2]
}

test "a few cheats invade the generous, and then stalks buckle" {
  set_time_limit(5m)
  last = finished(started([270, 0, 30], 4))
  generations = last.record.generations()
  expect last.record.ending() == :completed and generations.size == 4
  expect generations[0].founders.values == [270, 0, 30]
  for one in generations {
    expect one.founders.of(:fair) == 0 and survivors_of(one).of(:fair) == 0
    expect one.fates.of(:fair) == Fates {}
  }

  shares =
    generations.map(one => F64(survivors_of(one).of(:cheat)) / F64(survivors_of(one).values.sum()))
  expect 0.1 < shares[0] < shares[1] < shares[2] and shares[2] > 0.5
  expect generations[3].buckled > generations[0].buckled

  // An untouched run always gives just these counts, so that a student can repeat it.
  expect generations.map(one => (one.began, survivors_of(one).values, one.stood, one.buckled)) == [
    (0, [2880, 0, 843], 23, 0),
    (2000, [3202, 0, 2413], 29, 0),
    (3968, [971, 0, 1801], 32, 0),
    (6388, [35, 0, 101], 8, 19),
  ]
}

test "cheats alone build no stalk and die out, and then nothing changes the dish" {
  set_time_limit(5m)
  last = finished(started([0, 0, 300], 10))
  expect last.record.ending() == :died_out and last.record.number() <= 3
  for one in last.record.generations() {
    expect one.stood == 0 and one.fates.of(:cheat).rotted == one.fates.of(:cheat).spores > 0
  }

  var later = copy last
  for tool in Tool.all {
    Dab { tool, strain: :fair, at: Vec2.zero() }.apply(edit later)
  }

  run_seconds(edit later, 60)
  later.set_controls(by_strain(_ => 50), false)
  expect later.record == last.record and later.ticks == last.ticks and later.lamp == last.lamp
  expect later.agar == last.agar and later.spores.is_empty()
}

test "cheats that are sown all around the wall hatch, and die out too" {
  set_time_limit(5m)
  var now = started([0, 0, 300], 10, number: each(1..=6))
  for k in 0..150 {
    Dab { tool: :sow, strain: :cheat, at: direction(F32(k) * tau / 150) * 95 }.apply(edit now)
  }

  expect now.spores.count(flier => flier.at.length() > 89) > 150
  last = finished(now)
  expect last.record.ending() == :died_out and last.record.number() <= 4
}

test "founders that never hatched are survivors, and found the next generation" {
  set_time_limit(5m)
  last = finished(started([0, 0, 1000], 10))
  expect last.record.generations().map(one => survivors_of(one).values) == [[0, 0, 5], [0, 0, 0]]
  expect last.record.earlier[0].stood == 0 and last.record.ending() == :died_out
}

test "wild spores come with each lawn after the first, so cheats alone don't die out" {
  set_time_limit(5m)
  last = finished(started([0, 0, 300], 2, wild: true))
  expect last.record.generations().map(one => one.founders.values) == [[0, 0, 300], [15, 15, 15]]

  // No lawn comes after the last generation, and so no wild spores do.
  expect last.record.ending() == :completed
  expect Census(last).strains == survivors_of(last.record.latest)
}

test "wild spores bring in the strains that an experiment started without" {
  set_time_limit(5m)
  generations = finished(started([0, 50, 0], 2, wild: true, number: 7)).record.generations()
  expect generations.map(one => one.founders.values) == [[0, 50, 0], [15, 1783, 15]]
  expect generations.map(one => survivors_of(one).values) == [[0, 1768, 0], [8, 2161, 26]]
}

test "an experiment whose last generation leaves no survivor has still run its course" {
  set_time_limit(5m)
  last = finished(started([0, 0, 300], 1))
  expect survivors_of(last.record.latest).values == [0, 0, 0] and last.record.ending() == :completed
}

test "one spore fills the dish, and its generation ends once its own spores have landed" {
  set_time_limit(5m)
  last = finished(started([1, 0, 0], 1))
  only = last.record.latest
  expect 100 < last.ticks / dish.ticks_per_second < 140
  expect only.stood > 10 and survivors_of(only).of(:generous) == last.spores.size > 1000
  expect not last.spores.any(flier => flier.is_flying())
}

test "in the guide's experiment on kin, cheats do worse from a few founders than from many" {
  set_time_limit(5m)
  number = each(1..=3)
  few = survivors_of(finished(started([5, 0, 5], 1, number: number)).record.latest)
  many = survivors_of(finished(started([1000, 0, 1000], 1, number: number)).record.latest)
  expect few.of(:cheat) < few.of(:generous) and many.of(:cheat) > 2 * many.of(:generous)
}
