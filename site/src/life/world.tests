import shading { vec2 }

test "a wave runs down a line of cells in order, and doesn't come back" {
  var world = World(1), pulsed = List<Int>()
  for k in 0..10 {
    cell = Amoeba(:fair, vec2(F32(k) * 3, 0), edit world.rng)
    world.add(Amoeba { ..cell, hunger: amoeba.starves_after })
  }

  expect world.amoebas[0].relay.call()
  for _ in 0..200 {
    world.tick()
    for k, cell in world.amoebas {
      if cell.relay.ticks_rested() == 1 { pulsed.push(k) }
    }
  }

  expect pulsed == [0, 1, 2, 3, 4, 5, 6, 7, 8, 9]
}
