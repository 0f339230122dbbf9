import shading { vec2 }

fn cell_at(at: Vec2, hunger: Int) -> Amoeba {
  Amoeba { strain: :fair, at, was: at, heading: vec2(1, 0), hunger }
}

test "a mound takes streaming cells that touch it, until it's full" {
  var rng = random.new(1), heap = Mound(vec2(10, 10), edit rng)
  willingness = strains.by_strain(strain => strain.willingness)
  (far, fed) = (cell_at(vec2(40, 10), 500), cell_at(vec2(10, 10), 0))
  var loose: List<Amoeba> = [far, fed, cell_at(vec2(11, 10), 500)]
  heap.gather(edit loose, willingness, edit rng)
  expect loose == [far, fed]

  loose = List.filled(1000, cell_at(vec2(11, 10), 500))
  heap.gather(edit loose, willingness, edit rng)
  expect heap.crew.joined.size == heap.capacity
  expect 34 <= heap.crew.fruit().service() <= 46
}

test "a mound keeps calling, but rests between its pulses" {
  var rng = random.new(1), heap = Mound(vec2(10, 10), edit rng), ground = Agar(), pulses = 0
  for _ in 0..200 {
    heap.tick(edit ground, edit rng)
    if heap.relay.ticks_rested() == 0 { pulses += 1 }
  }

  expect pulses == 5
  expect ground.signal.at(field.square_at(heap.at)) > 0
}
