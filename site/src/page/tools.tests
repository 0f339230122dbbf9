import random
import shading { vec2 }
import ../life/census { Census }
import ../life/dish
import ../life/field
import ../life/opening
import ../life/samples

test "a stroke has no gaps, and ends under the pointer" {
  expect stroke(vec2(0, 0), vec2(16, 0)).map(at => at.x) == [4, 8, 12, 16]
  expect stroke(vec2(3, 3), vec2(3, 3)) == [vec2(3, 3)]
}

test "sowing scatters the chosen strain under the brush, and none off the dish" {
  var target = World(1)
  for at in [vec2(20, 20), vec2(120, 0)] {
    Dab { tool: :sow, at, strain: :fair }.apply(edit target)
  }

  expect target.spores.map(flier => flier.strain) == [:fair, :fair, :fair]
  expect target.spores.all(flier => (flier.at - vec2(20, 20)).length() <= Tool.sow.reach)
}

test "after a minute of meddling everywhere, the dish is alive and its cells are inside it" {
  set_time_limit(2m)
  seed = each(1..=2)
  var target = opening.new(seed), rng = random.new(seed)
  for _ in 0..60 * dish.ticks_per_second {
    if rng.chance(0.2) { samples.random_dab(edit rng, 140).apply(edit target) }
    target.tick()
  }

  expect Census(target).total() > 1000 and target.history.fruitings.size > 4
  expect target.amoebas.all(cell => cell.at.length() < dish.radius)
  expect target.slugs.all(crawler => crawler.tip().length() < dish.radius)
}

test "starving wipes the signal under the brush, and none beyond it" {
  before = opening.new(1)
  var after = copy before
  Dab { tool: :starve, at: vec2(10, -20), strain: :fair }.apply(edit after)
  for k in 0..3600 {
    offset = vec2(F32(k % 60), F32(k / 60)) - 29.5
    square = field.square_at(vec2(10, -20) + offset)
    expect after.agar.signal.at(square)
      == (if offset.length() < 16 { 0 } else { before.agar.signal.at(square) })
  }

  expect after.agar.signal != before.agar.signal
}

// The dish as its one slug fruits, with the lamp held at a place or left off.
fn fruited_with(lamp_at: Vec2?) -> World {
  var target = World(1), rng = random.new(1)
  target.let_loose(samples.slug_with(40, edit rng))
  while target.stalks.is_empty() {
    if lamp_at is some(at) { Dab { tool: :lamp, at, strain: :fair }.apply(edit target) }
    target.tick()
  }

  target
}

test "a slug's stalk rises where the lamp is held" {
  at = each(vec2(55, 20), vec2(-30, -50))
  expect (fruited_with(at).stalks[0].foot - at).length() < 15
}

test "a slug fruits sooner beneath the lamp, and later if it's far off" {
  unlit = fruited_with(none).ticks
  expect fruited_with(Vec2.zero()).ticks < unlit < fruited_with(vec2(300, 0)).ticks
}

test "sowing and feeding flat out for 80 seconds leaves 14,000 amoebas, and some stragglers" {
  set_time_limit(5m)
  var target = opening.new(1), rng = random.new(1), most = 0
  for _ in 0..80 * dish.ticks_per_second {
    for tool in [Tool.feed, :sow, :sow, :sow, :sow, :sow] {
      Dab { tool, strain: :cheat, at: dish.random_within(edit rng, 90) }.apply(edit target)
    }

    target.tick()
    most = max(most, target.amoebas.size)
  }

  stragglers = Strain.all.sum(strain => target.ledger.of(strain).trail)
    + target.slugs.sum(crawler => crawler.crew.trail.size)
  expect 14_000 <= most <= 14_000 + stragglers
}
