import random
import shading { vec2 }
import ../life/opening
import ../life/pioneers
import ../rules/strains { Strain, by_strain }

test "a slug and its stalk are described by their cells, and bare agar isn't described" {
  var rng = random.new(1), source = World(1)
  willingness = by_strain<strains.Percent>(strain => if strain == :generous { 100 } else { 0 })
  cells: List<Strain> = [:generous, :fair, :cheat, :cheat, :cheat]
  crawler = pioneers.slug_of(cells, willingness, vec2(30, 0), edit rng)

  source.let_loose(crawler)
  expect at(source, vec2(0, 0)) is none
  expect at(source, vec2(25, 0))
    == Specimen { title: "A slug of 5 cells", detail: "20% will serve, and 60% are cheats." }

  source.raise(Stalk(crawler, edit rng))
  expect at(source, vec2(25, 0)) == Specimen {
    title: "A failed stalk in which 20% served",
    detail: "5 joined: 1 in the stalk, 4 as spores, 0 on the trail.",
  }
}

test "a stalk's foot is that stalk, and a slug beside a stalk is that slug" {
  var rng = random.new(1), source = opening.new(1)
  for body in source.stalks { expect at(source, body.foot) == of_stalk(body) }

  beside = source.stalks[0].stem().point(0.7) - vec2(9, 0)
  crawler = pioneers.slug_of([Strain.fair; 20], source.willingness, beside, edit rng)
  source.let_loose(crawler)
  expect at(source, beside)?.title == "A slug of 20 cells"
}
