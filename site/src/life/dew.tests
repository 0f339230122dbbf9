import random
import shading { vec2 }
import ../rules/relay { Relay }

// Sends a straight wave across a dish of cells that never call by themselves, and returns whether
// any are still pulsing well after it should have reached the far side.
fn keeps_turning(take drop: Dew) -> Bool {
  var rng = random.new(1), ground = Agar(), cells = List<Amoeba>()
  for _ in 0..4000 {
    at = dish.random_within(edit rng, 55)
    rest_left = if at.x < 0 { (40 + at.x * 1.6).to_int_clamped(0, 40) } else { 0 }
    cells.push(Amoeba { ..Amoeba(:fair, at, edit rng), relay: Relay(rest_left: rest_left) })
  }

  for _ in 0..300 {
    for edit cell in cells {
      cell.hunger = amoeba.starves_after
      cell.tick(edit ground, edit rng)
    }

    drop.tick(edit ground)
    ground.tick()
  }

  cells.any(cell => cell.relay.is_pulsing())
}

test "a wave that dew cuts keeps turning, and one that it misses dies at the edge" {
  expect keeps_turning(Dew { at: vec2(0, 0) })
  expect not keeps_turning(Dew { at: vec2(-90, 0) })
}

// A ring of pulsing cells, early in a famine.
fn ring(radius: F32) -> List<Amoeba> {
  List.filled_by(300, k => {
    at = shading.direction(F32(k)) * radius
    Amoeba { strain: :fair, at, was: at, heading: at, hunger: 150, relay: Relay(rest_left: 34) }
  })
}

test "dew falls on a ring that it can cut, but not on one that it would drown, or on other dew" {
  (small, large) = (ring(8), ring(25))
  expect would_cut_wave(large[0], large, [])
  expect not would_cut_wave(small[0], small, [])
  expect not would_cut_wave(large[0], large, [Dew { at: vec2(0, 0) }])
}
