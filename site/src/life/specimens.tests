// Ready-made creatures, for the tests of several modules.
import random { Rng }
import shading { Vec2 }
import ../rules/strains
import ./amoeba { Amoeba }
import ./mound { Mound }
import ./slug { Slug }

// A slug of 300 cells at the center of the dish, of which about this percent will serve.
pub fn slug_with(willingness: strains.Percent, edit rng: Rng) -> Slug {
  cell = Amoeba { ..Amoeba(:fair, Vec2.zero(), edit rng), hunger: 500 }
  var heap = Mound(Vec2.zero(), edit rng), loose = List.filled(300, cell)
  heap.gather(edit loose, strains.by_strain(_ => willingness), edit rng)
  Slug(heap, edit rng)
}
