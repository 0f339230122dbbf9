// Slugs and stalks that are ready made, for the corner of the first dish that starved early.
import random { Rng }
import shading { Vec2 }
import ../rules/strains { ByStrain, Percent, Strain }
import ./agar { Agar }
import ./amoeba { Amoeba }
import ./lamp { Lamp }
import ./mound { Mound }
import ./slug { Slug }
import ./stalk { Stalk }

// A new slug, with a cell of each of these strains, or as many of them as its mound has room for.
pub fn slug_of(cells: [Strain], willingness: ByStrain<Percent>, at: Vec2, edit rng: Rng) -> Slug {
  var heap = Mound(at, edit rng), loose = List<Amoeba>()
  for strain in cells {
    loose.push(Amoeba { ..Amoeba(strain, at, edit rng), hunger: amoeba.streams_after })
  }

  heap.gather(edit loose, willingness, edit rng)
  Slug(heap, edit rng)
}

// Has it crawl for five seconds, which draws it out and gives it a trail.
pub fn lead(edit crawler: Slug, toward: Vec2, edit ground: Agar) {
  for _ in 0..100 {
    crawler.tick(edit ground, Lamp { at: toward, brightness: 1 }, [])
  }
}

pub fn grown_stalk(take crawler: Slug, edit rng: Rng) -> Stalk {
  var body = Stalk(crawler, edit rng)
  while body.risen() < 1 { body.tick() }
  body
}
