// What the picture shows.
import shading { vec2 }
import test_tabs
import ../life/opening
import ../rules/strains { Strain }
import ./helpers/looking {
  close_up, color_at, is_flesh, is_lawn, open_dish, places_with, strain_of, stroke, typical_blue,
}
import ./helpers/student { fate_rows }

with test_tabs

test "the dish shows its wall, food and waves, and each amoeba in its strain's color" {
  set_time_limit(8m)
  (tab, world) = (open_dish(), opening.new(1))
  expect color_at(tab, vec2(97.4, 0)).b > color_at(tab, vec2(102, 0)).b + 15
  expect is_lawn(color_at(tab, vec2(62, -60)))

  for strain in Strain.all {
    resting = world.amoebas.filter(cell => cell.strain == strain and cell.relay.rest_left == 10)
    alone =
      resting.filter(cell => world.amoebas.count(other => (other.at - cell.at).length() < 1.5) == 1)
    for cell in alone[..4] { expect strain_of(color_at(tab, cell.at)) == strain }
  }

  expect typical_blue(tab, places_with(world.agar.signal, 30, 999)) > 140
  expect typical_blue(tab, places_with(world.agar.signal, 0, 0.5)) < 90
}

test "mounds, slugs, trails, stalks and spores are drawn where they are" {
  set_time_limit(12m)
  var tab = open_dish(), world = opening.new(1)
  for _ in 0..=600 { world.tick() }
  looking.skip(tab, 600)
  for crawler in world.slugs { expect is_flesh(color_at(tab, crawler.middle())) }
  for heap in world.mounds.filter(heap => heap.seats.size > 50) {
    expect is_flesh(color_at(tab, heap.at))
  }

  expect world.slugs.size > 2 and world.mounds.size > 2

  for _ in 0..400 { world.tick() }
  looking.skip(tab, 400)
  ripe = world.stalks.filter(body => body.risen() == 1 and body.spores_held().size > 150)
  expect ripe.size > 2
  for body in ripe {
    expect is_flesh(color_at(tab, body.stem().point(0.4)))
    expect is_flesh(color_at(tab, body.stem().point(1) + vec2(1.8, 0)))
  }

  landed = world.spores.filter(flier => not flier.is_flying())
  expect landed[..10].count(flier => strain_of(color_at(tab, flier.at)) == flier.strain) >= 7

  (slimy, bare) = (places_with(world.agar.slime, 0.25, 1), places_with(world.agar.slime, 0, 0))
  expect typical_blue(tab, slimy) > typical_blue(tab, bare) + 8
  expect fate_rows(tab).map(row => row.trail)
    == Strain.all.map(strain => world.ledger.of(strain).trail)
}

test "close up, a slug has a skin around its cells, and a stalk has a drop and a foot" {
  set_time_limit(8m)
  var tab = open_dish(), world = opening.new(1)
  world.tick()
  tab.set_gpu_drawing(false)
  tab.press("p")
  tab.click("Zoom in")
  stroke(tab, "Move", vec2(-35, 35), vec2(35, -35))

  lowest = world.slugs[1].seats.max_by(place => place.at.y) else panic("the slug has cells")
  expect color_at(tab, close_up(lowest.at + vec2(0, 0.5))).g > 80
  for body in world.stalks {
    stem = body.stem()
    expect color_at(tab, close_up(stem.foot - vec2(stem.length * 0.115, 0))).g > 80
    expect color_at(tab, close_up(stem.point(1) - vec2(0, body.head_size().y + 0.35))).r > 150
  }
}
