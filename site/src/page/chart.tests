import random
import shading { Vec2 }
import ../life/amoeba { Amoeba }
import ../life/world { World }
import ../page_tests/helpers/student

test "the bands are stacked with cheats at the bottom" {
  var sown = World(1), past = History()
  for (strain, count) in [(Strain.generous, 5), (Strain.fair, 2), (Strain.cheat, 1)] {
    sown.sow(strain, count, Vec2.zero(), 5)
  }

  past.add_count(Census(sown))
  expect band(past, :generous) == "0,80 0.0,0.0 11.3,0.0 11.3,80"
  expect band(past, :fair) == "0,80 0.0,50.0 11.3,50.0 11.3,80"
  expect band(past, :cheat) == "0,80 0.0,70.0 11.3,70.0 11.3,80"
}

test "a history that's empty has no area" {
  expect band(History(), :fair) == "0,80 0.0,80.0 0.0,80"
}

test "a stalk in which 95% served has a taller pin than one in which 70% did" {
  expect pin_top(95) < pin_top(70)
}

test "every pin is in the chart, and its height is in proportion to the share that served" {
  service = each(0..=100)
  expect 0 <= pin_top(service) <= height
  expect ((height - pin_top(service)) / (height - pin_top(100)) * 100).round() == F64(service)
}

test "a generation is marked where it began, until that's off the left of the chart" {
  var kept = Record()
  for tick in [1000, 3000] {
    kept.end_generation(strains.by_strain(_ => 1), tick, strains.usual_willingness)
  }

  expect beginnings(kept, Span { from: 0, to: 4000 }) == [(1, 0), (2, 85), (3, 255)]
  expect beginnings(kept, Span { from: 2000, to: 4000 }) == [(3, 170)]
}

type Ticks = Int where 0 <= it <= 90
type Cells = Int where 0 <= it <= 40

// Nothing hatches or divides, and no generation ends.
fn keep_hungry(edit now: World, ticks: Int) {
  now.refills_itself = false
  for _ in 0..ticks {
    now.tick()
    now.agar.wipe(Vec2.zero(), 200)
  }

  now.refills_itself = true
}

// The share of the chart's height that a strain's band reaches, this far across.
fn drawn_at(past: History, strain: Strain, x: F64) -> F64? {
  points = student.points_in(band(past, strain))
  k = try points.find_where(point => point.0 >= x)
  ((x0, y0), (x1, y1)) = (points[k - 1], points[k])
  1.0 - (y0 + (y1 - y0) * (x - x0) / (x1 - x0)) / height
}

test "however and whenever a generation ends, the chart has the next one's shares past its line" (
  is_harvest: Bool,
  before: Ticks,
  after: Ticks,
  spores: Cells,
  amoebas: Cells,
) {
  var now = World(1), rng = random.new(1)
  now.sow(:generous, spores, Vec2.zero(), 50)
  if is_harvest {
    for _ in 0..amoebas { now.add(Amoeba(:cheat, Vec2.zero(), edit rng)) }
  }

  keep_hungry(edit now, before + 1)
  old_cheats = Census(now).share_of(:cheat)
  if is_harvest { now.harvest() } else { now.tick() }
  keep_hungry(edit now, after)

  [_, (2, line)] = beginnings(now.record, span_of(now.history)) else panic("one generation ended")
  all = F64(spores + 45)
  for (strain, stacked) in [
    (Strain.generous, 1.0),
    (Strain.fair, 30.0 / all),
    (Strain.cheat, 15.0 / all),
  ] {
    for k in 0..100 {
      drawn = drawn_at(now.history, strain, line + 0.1 + F64(k) * 0.3) else break
      expect (drawn - stacked).abs() < 0.001
    }
  }

  // Nor does a harvest show before its line.
  if is_harvest {
    expect ((drawn_at(now.history, :cheat, line - 0.1) else -1.0) - old_cheats).abs() < 0.001
  }
}
