import ../rules/strains { Percent }
import ./samples

fn stalk_with(willingness: Percent) -> Stalk {
  var rng = random.new(1)
  Stalk(samples.slug_with(willingness, edit rng), edit rng)
}

fn spores_from(take body: Stalk) -> List<Spore> {
  var rng = random.new(1), flown = List<Spore>()
  while not body.is_gone() {
    body.tick()
    while body.release(Vec2.zero(), edit rng) is some(flier) { flown.push(flier) }
  }

  flown
}

test "a stalk that stands lets go of every cell that didn't serve" {
  body = stalk_with(each(33, 50, 100))
  expect spores_from(body).size == 300 - body.outcome.stalk.size
}

test "the spores are lifted if enough cells serve, and otherwise fall and never leave" {
  var tall = stalk_with(40), weak = stalk_with(each(0, 18))
  for _ in 0..200 {
    tall.tick()
    weak.tick()
  }

  expect tall.spores_held().all(cell => tall.seats[cell.number].at.y < -12)
  expect weak.spores_held().all(cell => weak.seats[cell.number].at.y > -4)
  expect spores_from(weak).is_empty()
}

test "a taller stalk has fewer spores, but more of them survive" {
  (tall, short) = (spores_from(stalk_with(50)), spores_from(stalk_with(33)))
  expect tall.size < short.size
  expect tall.count(flier => flier.will_survive) > short.count(flier => flier.will_survive)
}
