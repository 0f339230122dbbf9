import shading { vec2 }
import test_tabs { open_tab }
import ./life/field
import ./looking { color_at, is_flesh, open_dish, strain_of }
import ./rules/strains { Strain }

with test_tabs

test "a browser with no GPU is told so" {
  expect open_tab("/").is_visible("This page needs a browser that has WebGPU.")
}

test "the dish shows its wall, food and waves, and each amoeba in its strain's color" {
  set_time_limit(120s)
  (tab, world) = (open_dish(), opening.new(1))
  expect color_at(tab, vec2(97.4, 0)).b > color_at(tab, vec2(102, 0)).b + 15
  lawn = color_at(tab, vec2(62, -60))
  expect lawn.g > lawn.b + 5 and lawn.g > lawn.r + 5

  for strain in Strain.all {
    resting = world.amoebas.filter(cell => cell.strain == strain and cell.relay.rest_left == 10)
    expect resting[..10].count(cell => strain_of(color_at(tab, cell.at)) == strain) >= 8
  }

  places = List.filled_by(900, k => vec2(F32(k % 30), F32(k / 30)) * 4 - 59.5)
  crests = places.filter(at => world.agar.signal.at(field.square_at(at)) > 30)
  troughs = places.filter(at => world.agar.signal.at(field.square_at(at)) < 0.5)
  expect crests[..10].all(at => color_at(tab, at).b > 110)
  expect troughs[..10].count(at => color_at(tab, at).b < 90) >= 8
}

test "mounds and slugs are drawn where they are" {
  set_time_limit(5m)
  var tab = open_dish(), world = opening.new(1)
  for _ in 0..=600 { world.tick() }
  looking.skip(tab, 600)
  for crawler in world.slugs { expect is_flesh(color_at(tab, crawler.middle())) }
  for heap in world.mounds.filter(heap => heap.seats.size > 50) {
    expect is_flesh(color_at(tab, heap.at))
  }

  expect world.slugs.size > 2 and world.mounds.size > 2
}
