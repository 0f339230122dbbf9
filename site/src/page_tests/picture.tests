import shading { direction, vec2 }
import test_tabs { css, open_tab, wait }
import ../life/census { Census }
import ../life/opening
import ../rules/strains { Strain }
import ./helpers/looking {
  close_up, color_at, is_flesh, is_lawn, open_dish, places_with, strain_of, stroke, typical_blue,
}
import ./helpers/student { fate_rows, food_switch }

with test_tabs

test "a browser with no GPU is told so" {
  expect open_tab("/").is_visible("This page needs a browser that has WebGPU.")
}

test "the dish shows its wall, food and waves, and each amoeba in its strain's color" {
  set_time_limit(8m)
  (tab, world) = (open_dish(), opening.new(1))
  expect color_at(tab, vec2(97.4, 0)).b > color_at(tab, vec2(102, 0)).b + 15
  expect is_lawn(color_at(tab, vec2(62, -60)))

  for strain in Strain.all {
    resting = world.amoebas.filter(cell => cell.strain == strain and cell.relay.rest_left == 10)
    alone =
      resting.filter(cell => world.amoebas.count(other => (other.at - cell.at).length() < 1.5) == 1)
    for cell in alone[..4] { expect strain_of(color_at(tab, cell.at)) == strain }
  }

  expect typical_blue(tab, places_with(world.agar.signal, 30, 999)) > 140
  expect typical_blue(tab, places_with(world.agar.signal, 0, 0.5)) < 90
}

test "mounds, slugs, trails, stalks and spores are drawn where they are" {
  set_time_limit(12m)
  var tab = open_dish(), world = opening.new(1)
  for _ in 0..=600 { world.tick() }
  looking.skip(tab, 600)
  for crawler in world.slugs { expect is_flesh(color_at(tab, crawler.middle())) }
  for heap in world.mounds.filter(heap => heap.seats.size > 50) {
    expect is_flesh(color_at(tab, heap.at))
  }

  expect world.slugs.size > 2 and world.mounds.size > 2

  for _ in 0..400 { world.tick() }
  looking.skip(tab, 400)
  ripe = world.stalks.filter(body => body.risen() == 1 and body.spores_held().size > 150)
  expect ripe.size > 2
  for body in ripe {
    expect is_flesh(color_at(tab, body.stem().point(0.4)))
    expect is_flesh(color_at(tab, body.stem().point(1) + vec2(1.8, 0)))
  }

  landed = world.spores.filter(flier => not flier.is_flying())
  expect landed[..10].count(flier => strain_of(color_at(tab, flier.at)) == flier.strain) >= 7

  (slimy, bare) = (places_with(world.agar.slime, 0.25, 1), places_with(world.agar.slime, 0, 0))
  expect typical_blue(tab, slimy) > typical_blue(tab, bare) + 8
  expect fate_rows(tab).map(row => row.trail)
    == Strain.all.map(strain => world.ledger.of(strain).trail)
}

test "the refill switch holds back the next generation until it's turned on again" {
  set_time_limit(12m)
  tab = open_dish()
  tab.set_gpu_drawing(false)
  expect tab.is_checked(food_switch)
  tab.click(food_switch)
  expect not tab.is_checked(food_switch)

  // The page runs for as long as a dish with refills takes to be grazing again.
  var refilled = opening.new(1)
  while Census(refilled).main_stage() != :grazing { refilled.tick() }
  tab.press("f")
  wait(50ms * (refilled.ticks / 3) + 1s)
  expect tab.texts(css(".cycle [aria-current=true]")) == ["Scatter"]

  tab.click(food_switch)
  wait(2s)
  expect tab.texts(css(".cycle [aria-current=true]")) == ["Graze"]
}

test "the dish survives the loss of its GPU, and is only replaced when that's asked for" {
  set_time_limit(8m)
  (tab, place) = (open_dish(), vec2(-60, 62))
  stroke(tab, "Feed", place, place)
  tab.lose_gpu(missing_for: 1s)
  looking.skip(tab, 50)
  expect is_lawn(color_at(tab, place))

  tab.click("New dish")
  looking.skip(tab, 3)
  expect not is_lawn(color_at(tab, place)) and is_lawn(color_at(tab, vec2(62, -60)))
}

test "the notebook names the stage of life, and gives each strain's fates" {
  set_time_limit(8m)
  (tab, world) = (open_dish(), opening.new(1))
  expect tab.texts(css(".cycle [aria-current=true]")) == ["Pulse"]
  shares = Strain.all.map(strain => (Census(world).share_of(strain) * 100.0).to_fixed(0))
  expect tab.texts(css(".shares li"))
    == ["Generous {shares[0]}%", "Fair {shares[1]}%", "Cheat {shares[2]}%"]

  // The cheats' band is as tall a part of the chart as their share.
  (band, chart) = (
    tab.bounding_box(css("polygon.strain-cheat")),
    tab.bounding_box(css("polygon.strain-generous")),
  )
  expect (band.height / chart.height - Census(world).share_of(:cheat)).abs() < 0.01

  var expected = List<Text>()
  for strain in Strain.all {
    stalk = world.stalks.sum(body => body.outcome.stalk.count(cell => cell.strain == strain))
    spores = world.stalks.sum(body => body.outcome.spores.count(cell => cell.strain == strain))
    expected.append(["{strain.label}", "{stalk + spores}", "{stalk}", "{spores}", "(0)", "0"])
  }

  expect tab.texts(css(".fates tbody td")) == expected
}

test "if too few will serve, the stalks of a new dish buckle, and the chart says so" {
  set_time_limit(8m)
  tab = open_dish()
  expect tab.texts(css(".outcomes li")) == ["2 stood", "0 buckled, under 25%", "Last 1 min"]

  tab.set_gpu_drawing(false)
  for strain in Strain.all { tab.type("{strain.label} willingness", "10") }
  tab.click("New dish")
  looking.skip(tab, 3)
  expect tab.texts(css(".percent")) == ["10%", "10%", "10%"]
  expect tab.texts(css(".outcomes li")) == ["0 stood", "2 buckled, under 25%", "Last 1 min"]
  expect tab.count(css("g.buckled")) == 2

  for body in opening.new(2, willingness: strains.by_strain(_ => 10)).stalks {
    head = body.stem().point(1)
    expect head.y >= body.foot.y and is_flesh(color_at(tab, head + vec2(0, 1.5)))
  }
}

test "Faster runs three ticks for one, and dew makes a ripple where it falls" {
  set_time_limit(8m)
  var tab = open_dish(), world = opening.new(1), frames = 0
  while not world.dewdrops.any(drop => drop.age >= 12) {
    for _ in 0..3 { world.tick() }
    frames += 1
  }

  tab.press("f")
  looking.skip(tab, frames)

  // Cells and waves come and go around a circle, and only a ripple is pale all the way around.
  for k in 0..8 {
    ray = List.filled_by(9, step => direction(F32(k) * 0.8) * (17.2 + F32(step) * 0.3))
    expect ray.any(offset => color_at(tab, world.dewdrops[0].at + offset).r > 90)
  }
}

test "close up, a slug has a skin around its cells, and a stalk has a drop and a foot" {
  set_time_limit(8m)
  var tab = open_dish(), world = opening.new(1)
  world.tick()
  tab.set_gpu_drawing(false)
  tab.press("p")
  tab.click("Zoom in")
  stroke(tab, "Move", vec2(-35, 35), vec2(35, -35))

  lowest = world.slugs[1].seats.max_by(place => place.at.y) else panic("the slug has cells")
  expect color_at(tab, close_up(lowest.at + vec2(0, 0.5))).g > 80
  for body in world.stalks {
    stem = body.stem()
    expect color_at(tab, close_up(stem.foot - vec2(stem.length * 0.115, 0))).g > 80
    expect color_at(tab, close_up(stem.point(1) - vec2(0, body.head_size().y + 0.35))).r > 150
  }
}

test "the sliders reach the dish that's running, and its next mound has their willingness" {
  set_time_limit(12m)
  var tab = open_dish(), world = opening.new(1)
  tab.set_gpu_drawing(false)
  for strain in Strain.all { tab.type("{strain.label} willingness", "100") }
  while not world.mounds.any(heap => heap.seats.size > 50) { world.tick() }

  tab.click("Faster")
  looking.point_at(tab, world.mounds[0].at)
  wait(50ms * (world.ticks / 3))
  expect tab.has_text(css(".specimen"), "A mound")
    and tab.has_text(css(".specimen"), "100% will serve")
}

test "the first dish opens with two stalks that stood, so nothing has rotted" {
  set_time_limit(8m)
  expect open_dish().texts(css(".fates tr")) == [
    "Strain Joined = Stalk + Spores (of which Rotted) + Trail",
    "Generous 224 138 86 (0) 0",
    "Fair 412 182 230 (0) 0",
    "Cheat 213 4 209 (0) 0",
  ]
}

test "if none will serve, every spore is counted as rotted, in a table that fits a phone" {
  set_time_limit(8m)
  tab = open_dish()
  tab.set_gpu_drawing(false)
  tab.resize(360, 740)
  for strain in Strain.all { tab.type("{strain.label} willingness", "0") }
  tab.click("New dish")
  wait(200ms)

  for row in 1..=3 {
    [_, _, stalk, spores, rotted, _] =
      tab.texts(css(".fates tbody tr:nth-child({row}) td")) else panic("a row has six cells")
    expect stalk == "0" and spores != "0" and rotted == "({spores})"
  }

  expect not tab.overflows_horizontally(css("html, .notebook, .notebook div"))
}
