// Ready-made slugs and dishes, and ways to run and count them, for the tests of several modules.
import random { Rng }
import shading { Vec2 }
import ../page/tools { Dab, Tool }
import ../rules/record { Generations }
import ../rules/strains { ByStrain, Percent, Strain, by_strain }
import ./dish
import ./pioneers
import ./setup { DishNumber, Experiment, Founders, Setup }
import ./slug { Slug }
import ./world { World }

// A slug of 300 cells at the center of the dish, of which about this percent will serve.
pub fn slug_with(willingness: Percent, edit rng: Rng) -> Slug {
  pioneers.slug_of([Strain.fair; 300], by_strain(_ => willingness), Vec2.zero(), edit rng)
}

// An experiment as it begins, with the usual willingness.
pub fn started(
  founders: [Founders; 3],
  generations: Generations,
  wild: Bool = false,
  number: DishNumber = 1,
) -> World {
  design = Experiment {
    founders: ByStrain { values: founders },
    dish: number,
    generations,
    has_wild_spores: wild,
  }

  Setup.experiment(design).start(strains.usual_willingness)
}

pub fn finished(take now: World) -> World {
  while not now.is_finished() { now.tick() }
  now
}

pub fn run_ticks(edit now: World, ticks: Int) {
  for _ in 0..ticks { now.tick() }
}

pub fn run_seconds(edit now: World, seconds: Int) {
  run_ticks(edit now, seconds * dish.ticks_per_second)
}

// The loose spores.
pub fn spores_by_strain(now: World) -> ByStrain<Int> {
  by_strain(strain => now.spores.count(flier => flier.strain == strain))
}

// Any tool and strain, anywhere within this reach of the center, which may be past the wall.
pub fn random_dab(edit rng: Rng, reach: F32) -> Dab {
  (tool, strain) = (Tool.all[rng.below(5)], Strain.all[rng.below(3)])
  Dab { tool, strain, at: dish.random_within(edit rng, reach) }
}
