// A ready-made slug, for the tests of several modules.
import random { Rng }
import shading { Vec2 }
import ../rules/strains { Percent, Strain, by_strain }
import ./pioneers
import ./slug { Slug }

// A slug of 300 cells at the center of the dish, of which about this percent will serve.
pub fn slug_with(willingness: Percent, edit rng: Rng) -> Slug {
  pioneers.slug_of([Strain.fair; 300], by_strain(_ => willingness), Vec2.zero(), edit rng)
}
