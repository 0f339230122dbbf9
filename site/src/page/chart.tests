import shading { Vec2 }
import ../life/world { World }

test "the bands are stacked with cheats at the bottom" {
  var sown = World(1), past = History()
  for (strain, count) in [(Strain.generous, 5), (Strain.fair, 2), (Strain.cheat, 1)] {
    sown.sow(strain, count, Vec2.zero(), 5)
  }

  past.add_count(Census(sown))
  expect band(past, :generous) == "0,80 0.0,0.0 11.3,0.0 11.3,80"
  expect band(past, :fair) == "0,80 0.0,50.0 11.3,50.0 11.3,80"
  expect band(past, :cheat) == "0,80 0.0,70.0 11.3,70.0 11.3,80"
}

test "a history that's empty has no area" {
  expect band(History(), :fair) == "0,80 0.0,80.0 0.0,80"
}

test "a stalk in which 95% served has a taller pin than one in which 70% did" {
  expect pin_top(95) < pin_top(70)
}

test "every pin is in the chart, and its height is in proportion to the share that served" {
  service = each(0..=100)
  expect 0 <= pin_top(service) <= height
  expect ((height - pin_top(service)) / (height - pin_top(100)) * 100).round() == F64(service)
}

test "a generation is marked where it began, until that's off the left of the chart" {
  var kept = Record()
  for tick in [1000, 3000] {
    kept.end_generation(strains.by_strain(_ => 1), tick, strains.usual_willingness)
  }

  expect beginnings(kept, Span { from: 0, to: 4000 }) == [(1, 0), (2, 85), (3, 255)]
  expect beginnings(kept, Span { from: 2000, to: 4000 }) == [(3, 170)]
}
