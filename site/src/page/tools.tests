import random
import shading { vec2 }
import ../life/census { Census }
import ../life/dish
import ../life/opening

test "a stroke has no gaps, and ends under the pointer" {
  expect stroke(vec2(0, 0), vec2(16, 0)).map(at => at.x) == [4, 8, 12, 16]
  expect stroke(vec2(3, 3), vec2(3, 3)) == [vec2(3, 3)]
}

test "sowing scatters the chosen strain under the brush, and none off the dish" {
  var target = World(1)
  for at in [vec2(20, 20), vec2(120, 0)] {
    Dab { tool: :sow, at, strain: :fair }.apply(edit target)
  }

  expect target.spores.map(flier => flier.strain) == [:fair, :fair, :fair]
  expect target.spores.all(flier => (flier.at - vec2(20, 20)).length() <= Tool.sow.reach)
}

test "after a minute of meddling everywhere, the dish is alive and its cells are inside it" {
  set_time_limit(2m)
  seed = each(1..=2)
  var target = opening.new(seed), rng = random.new(seed)
  for _ in 0..60 * dish.ticks_per_second {
    (tool, strain) = (Tool.all[rng.below(5)], Strain.all[rng.below(3)])
    if rng.chance(0.2) {
      Dab { tool, strain, at: dish.random_within(edit rng, 140) }.apply(edit target)
    }

    target.tick()
  }

  expect Census(target).total() > 1000 and target.history.fruitings.size > 4
  expect target.amoebas.all(cell => cell.at.length() < dish.radius)
  expect target.slugs.all(crawler => crawler.tip().length() < dish.radius)
}
