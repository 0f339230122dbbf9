import ../rules/strains { Strain }
import ./field
import ./pioneers
import ./samples { slug_with }

test "a slug crawls to the lamp whichever way it sets out, and is ready to fruit there" {
  var rng = random.new(each(1..5)), crawler = slug_with(30, edit rng), ground = Agar()
  light = Lamp { at: each(vec2(60, 20), vec2(-30, -55)), brightness: 1 }
  while not crawler.is_ready() { crawler.tick(edit ground, light, []) }
  expect (crawler.tip() - light.at).length() < 15
}

test "no lamp can lead a slug over the wall" {
  var rng = random.new(1), crawler = slug_with(30, edit rng), ground = Agar()
  while not crawler.is_ready() {
    crawler.tick(edit ground, Lamp { at: vec2(300, 0), brightness: 1 }, [])
    expect crawler.seats.all(place => place.at.length() < dish.radius)
  }
}

test "the cells that will serve ride in front, and slime is left behind" {
  var rng = random.new(1), crawler = slug_with(30, edit rng), ground = Agar()
  for _ in 0..170 { crawler.tick(edit ground, Lamp {}, []) }

  by_lead =
    crawler.crew.aboard.sorted_by(cell => (crawler.seats[cell.number].at - crawler.tip()).length())
  expect by_lead[..60].all(cell => cell.will_serve)
  expect not by_lead[130..].any(cell => cell.will_serve)
  expect ground.slime.at(field.square_at(Vec2.zero())) > 0.5
  expect ground.slime.at(field.square_at(crawler.tip())) == 0
}

test "each cell that a slug loses turns up on its trail, in its own strain" {
  cells = List.filled_by(300, k => Strain.all[k % 3])
  var rng = random.new(1), ground = Agar(), trail = List<Strain>()
  var crawler = pioneers.slug_of(cells, strains.usual_willingness, Vec2.zero(), edit rng)
  for _ in 0..400 {
    crawler.tick(edit ground, Lamp {}, [])
    if crawler.shed(edit rng) is some(cell) { trail.push(cell.strain) }
  }

  for strain in Strain.all {
    lost = trail.count(other => other == strain)
    expect lost > 0 and crawler.crew.aboard.count(cell => cell.strain == strain) == 100 - lost
  }
}

// A slug that's ready to fruit. It was joined by 30 generous cells, of which this many are willing,
// and by 76 cheats, of which none is. It has left 6 of the cheats on its trail.
pub fn with_volunteers(volunteers: Int) -> Slug {
  var rng = random.new(1), crawler = Slug(Mound(Vec2.zero(), edit rng), edit rng)
  for k in 0..106 {
    crawler.crew.join(
      if k < 30 { :generous } else { :cheat },
      if k < volunteers { 100 } else { 0 },
      0,
    )
    crawler.seats.push(Seat(Vec2.zero(), k))
  }

  for _ in 0..6 { _ = crawler.crew.leave(30) }
  Slug { ..crawler, wanderlust: 0 }
}

// A slug of as many cells as a mound can hold, with just enough servers for the longest stem. So no
// stalk that's as tall has a larger head.
pub fn of_tallest_stalk(at: Vec2) -> Slug {
  var rng = random.new(1), crawler = Slug(Mound(at, edit rng), edit rng)
  for k in 0..750 {
    crawler.crew.join(:fair, if k < 405 { 100 } else { 0 }, 0)
    crawler.seats.push(Seat(at, k))
  }

  crawler
}
