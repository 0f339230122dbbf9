// Describes the mound, slug or stalk that the pointer is on.
import shading { Vec2 }
import ../life/stalk { Stalk }
import ../life/world { World }
import ../rules/fates { Cell, Crew }

const reach: F32 = 12

pub data Specimen { title: Text, detail: Text }

// Stalks come first, since they're drawn over the rest.
pub fn at(source: World, place: Vec2) -> Specimen? {
  if nearest(source.stalks.map(body => body.stem().point(0.7)), place) is some(k) {
    return of_stalk(source.stalks[k])
  }

  if nearest(source.slugs.map(crawler => crawler.middle()), place) is some(k) {
    return of_crew("slug", source.slugs[k].crew)
  }

  of_crew("mound", source.mounds[try nearest(source.mounds.map(heap => heap.at), place)].crew)
}

fn nearest(places: [Vec2], to: Vec2) -> Int? {
  distances = places.map(place => (place - to).length())
  distances.find_where(distance => distance < reach and distances.all(other => distance <= other))
}

fn of_crew(kind: Str, crew: Crew) -> Specimen {
  serving = percent_of(crew.aboard, cell => cell.will_serve)
  cheating = percent_of(crew.aboard, cell => cell.strain == :cheat)
  Specimen {
    title: "A {kind} of {crew.aboard.size.with_noun("cell", "cells")}",
    detail: "{serving}% will serve, and {cheating}% are cheats.",
  }
}

fn percent_of(cells: [Cell], matches: fn(Cell) -> Bool) -> Int {
  cells.count(matches) * 100 / max(cells.size, 1)
}

fn of_stalk(body: Stalk) -> Specimen {
  outcome = body.outcome
  kind = if outcome.can_stand() { "A stalk" } else { "A failed stalk" }
  Specimen {
    title: "{kind} in which {outcome.service()}% served",
    detail: "{outcome.joined.size} joined: {outcome.stalk.size} in the stalk, {outcome.spores.size} as spores, {outcome.left.size} on the trail.",
  }
}
