import ./census { Census }
import ./samples

test "the first mounds rise at the cores of the spirals" {
  var start = new(1)
  while start.mounds.is_empty() { start.tick() }
  expect spirals.any(spiral => (spiral.core - start.mounds[0].at).length() < 12)
}

test "cheats prosper, then run short of stalks, and life goes on" {
  set_time_limit(10m)
  var start = new(each(1..=3))
  samples.run_seconds(edit start, 6 * 60)

  (counts, fruitings) = (start.history.counts, start.history.fruitings)
  expect counts[0].share_of(:cheat) < 0.3 and counts.any(count => count.share_of(:cheat) > 0.5)
  expect counts.any(
    count => count.tick == 3 * 60 * dish.ticks_per_second and count.share_of(:cheat) > 0.4
  )
  expect fruitings[..20].count(one => not one.stood) <= 1
  expect fruitings[45..].count(one => not one.stood) >= 10
  expect counts.all(count => count.total() > 0)
}

test "in the guide's control experiment, no strain gains ten points in a quarter of an hour" {
  set_time_limit(10m)
  var start = new(2, willingness: strains.by_strain(_ => 30))
  while start.ticks < 90 * dish.ticks_per_second { start.tick() }
  early = Census(start)
  while start.ticks < 15 * 60 * dish.ticks_per_second { start.tick() }
  for strain in Strain.all {
    expect Census(start).share_of(strain) < early.share_of(strain) + 0.1
  }
}
