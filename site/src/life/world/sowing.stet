// Spores that are put in the dish: those that the viewer sows, and those that found a generation.
part of world

// With this many spores, no more can be sown.
const most_spores = 10_000

// Scatters spores over a circle. Those that miss the dish are lost.
pub fn World.sow(edit self, strain: Strain, count: Int, center: Vec2, reach: F32) {
  for _ in 0..count {
    aimed = center + dish.random_within(edit @rng, reach)
    if dish.has(aimed) and @spores.size < most_spores {
      at = spore.resting_place(aimed)
      @spores.push(Spore { strain, at, was: at })
    }
  }
}

fn World.scatter(edit self, spores: ByStrain<Size>) {
  claim every strain: Strain {
    loose_spores(@spores, strain) == loose_spores(old @spores, strain) + spores.of(strain)
  }

  for strain in Strain.all {
    @spores.append(scattered(strain, spores.of(strain), edit @rng))
  }
}

// They aren't sown, since the limit on sowing would leave out the strains that come last.
fn scattered(strain: Strain, count: Size, edit rng: Rng) -> List<Spore> {
  claim every other: Strain {
    loose_spores(result, other) == (if other == strain { count } else { 0 })
  }

  var fliers = List<Spore>()
  for _ in 0..count {
    at = dish.random_within(edit rng, dish.radius - 10)
    fliers.push(Spore { strain, at, was: at })
  }

  fliers
}
