import random
import shading { vec2 }
import ../life/opening
import ../life/pioneers
import ../life/slug
import ../picture/motes
import ../rules/strains { Strain, by_strain }

test "a slug and its stalk are described by their cells, and bare agar isn't described" {
  var rng = random.new(1), source = World(1)
  willingness = by_strain<strains.Percent>(strain => if strain == :generous { 100 } else { 0 })
  cells: List<Strain> = [:generous, :fair, :cheat, :cheat, :cheat]
  crawler = pioneers.slug_of(cells, willingness, vec2(30, 0), edit rng)

  source.let_loose(crawler)
  expect at(source, vec2(0, 0)) is none
  expect at(source, vec2(25, 0))
    == Specimen { title: "A slug of 5 cells", detail: "20% will serve, and 60% are cheats." }

  source.raise(Stalk(crawler, edit rng))
  expect at(source, vec2(25, 0)) == Specimen {
    title: "A failed stalk in which 20% served",
    detail: "5 joined: 1 in the stalk, 4 as spores, 0 on the trail. Its 4 spores rot.",
  }
}

test "a stalk's foot is that stalk, and a slug beside a stalk is that slug" {
  var rng = random.new(1), source = opening.new(1)
  for body in source.stalks { expect at(source, body.foot) == of_stalk(body) }

  beside = source.stalks[0].stem().point(0.7) - vec2(9, 0)
  crawler = pioneers.slug_of([Strain.fair; 20], source.willingness, beside, edit rng)
  source.let_loose(crawler)
  expect at(source, beside)?.title == "A slug of 20 cells"
}

// Each body in the dish, with the places where the picture has its cells.
fn drawn(source: World) -> List<(Specimen, List<Vec2>)> {
  source.stalks.map(body => (of_stalk(body), motes.of_stalk(body).map(mote => mote.at)))
    + source.slugs.map(one => (of_crew("slug", one.crew), drawn_crew(one.crew, one.seats)))
    + source.mounds.map(one => (of_crew("mound", one.crew), drawn_crew(one.crew, one.seats)))
}

fn drawn_crew(crew: Crew, seats: [Seat]) -> List<Vec2> {
  crew.aboard.map(cell => motes.of_member(cell, seats).at)
}

test "through a generation, any part of a body that's clear of the others is described as that body" {
  set_time_limit(3m)
  var source = opening.new(each(1..=2)), rng = random.new(1), tried = 0
  for _ in 0..12 {
    for _ in 0..100 { source.tick() }
    bodies = drawn(source)
    for (expected, places) in bodies {
      for _ in 0..10 {
        place = rng.choice(places) else break
        if bodies.count(body => body.1.any(cell => (cell - place).length() < 2)) > 1 { continue }
        expect at(source, place) == expected
        tried += 1
      }
    }
  }

  expect tried > 1000
}

fn fruited(volunteers: Int) -> Specimen? {
  var source = World(1)
  source.let_loose(slug.with_volunteers(volunteers))
  source.tick()
  at(source, source.stalks[0].foot)
}

test "a failed stalk says that its spores rot, and one that stands doesn't" {
  expect fruited(24) == Specimen {
    title: "A failed stalk in which 24% served",
    detail: "106 joined: 24 in the stalk, 76 as spores, 6 on the trail. Its 76 spores rot.",
  }

  expect fruited(25) == Specimen {
    title: "A stalk in which 25% served",
    detail: "106 joined: 25 in the stalk, 75 as spores, 6 on the trail.",
  }
}
