// Describes the mound, slug or stalk that the pointer is on.
import shading { Vec2 }
import ../life/seat { Seat }
import ../life/stalk { Stalk }
import ../life/world { World }
import ../rules/fates { Cell, Crew }

// The pointer is on a body within `skin` of any of its cells, and beside it within `reach`.
const skin: F32 = 1
const reach: F32 = 6

pub data Specimen { title: Text, detail: Text }

// Where bodies overlap, it's the one that's drawn on top.
pub fn at(source: World, place: Vec2) -> Specimen? {
  var found = List<(F32, Specimen)>()
  for _, body in reverse source.stalks {
    distance = gap(place, body.outcome.stalk + body.spores_held(), body.seats) else continue
    found.push((distance, of_stalk(body)))
  }

  for _, crawler in reverse source.slugs {
    distance = gap(place, crawler.crew.aboard, crawler.seats) else continue
    found.push((distance, of_crew("slug", crawler.crew)))
  }

  for _, heap in reverse source.mounds {
    distance = gap(place, heap.crew.aboard, heap.seats) else continue
    found.push((distance, of_crew("mound", heap.crew)))
  }

  (_, nearest) = try found.min_by(((distance, _)) => max(distance, skin))
  nearest
}

// The distance from a place to the nearest of these cells, if that's within reach.
fn gap(place: Vec2, cells: [Cell], seats: [Seat]) -> F32? {
  least = try cells.map(cell => (seats[cell.number].at - place).length()).min()
  if least < reach { least } else { none }
}

fn of_crew(kind: Str, crew: Crew) -> Specimen {
  serving = percent_of(crew.aboard, cell => cell.will_serve)
  cheating = percent_of(crew.aboard, cell => cell.strain == :cheat)
  Specimen {
    title: "A {kind} of {crew.aboard.size.with_noun("cell", "cells")}",
    detail: "{serving}% will serve, and {cheating}% are cheats.",
  }
}

fn percent_of(cells: [Cell], matches: fn(Cell) -> Bool) -> Int {
  cells.count(matches) * 100 / max(cells.size, 1)
}

fn of_stalk(body: Stalk) -> Specimen {
  outcome = body.outcome
  kind = if outcome.can_stand() { "A stalk" } else { "A failed stalk" }
  ending = if outcome.can_stand() {
    ""
  } else {
    " Its {outcome.spores.size.with_noun("spore rots", "spores rot")}."
  }

  Specimen {
    title: "{kind} in which {outcome.service()}% served",
    detail: "{outcome.joined.size} joined: {outcome.stalk.size} in the stalk, {outcome.spores.size} as spores, {outcome.trail.size} on the trail.{ending}",
  }
}
