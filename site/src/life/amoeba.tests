const pulsing = Relay(rest_left: relay.rest_ticks - relay.delay_ticks)

fn hungry_at(x: F32, hunger: Int) -> Amoeba {
  at = shading.vec2(x, 0.5)
  Amoeba { strain: :fair, at, was: at, heading: shading.vec2(0, 1), hunger }
}

// Sends one pulse from the center of the dish, and returns whether the cell relayed it.
fn relays_pulse(edit cell: Amoeba) -> Bool {
  var ground = Agar(), rng = random.new(1), has_pulsed = false
  for tick in 0..30 {
    if tick < relay.pulse_ticks {
      ground.pour(pulsing, field.square_at(Vec2.zero()), pulse_strength)
    }

    ground.tick()
    cell.tick(edit ground, edit rng)
    if cell.relay.is_pulsing() { has_pulsed = true }
  }

  has_pulsed
}

test "a starving cell relays a nearby pulse, and crawls toward its source" {
  var cell = hungry_at(each(-2.5, 3.5), 500)
  expect relays_pulse(edit cell)
  expect (cell.at.x - 0.5).abs() < 1.5
}

test "a cell ignores a pulse if it's far away, well fed or resting" {
  var cell = each(hungry_at(12, 500), hungry_at(3, 0), Amoeba {
    ..hungry_at(3, 500),
    relay: Relay(rest_left: 25),
  })

  expect not relays_pulse(edit cell)
}

// Whether a rested cell begins a pulse, in a tick when the signal under it has risen to this much.
fn answers(signal: F32, hunger: Int) -> Bool {
  var cell = hungry_at(0.5, hunger), ground = Agar(), rng = random.new(1)
  ground.pour(pulsing, field.square_at(cell.at), signal)
  cell.tick(edit ground, edit rng)
  cell.relay.rest_left > 0
}

test "the threshold is the same however long a cell has starved" {
  hunger = each(starves_after, calls_after, streams_after, 900)
  expect answers(1, hunger)
  expect not answers(each(0, 0.61, 0.999), hunger)
}

test "in a constant din, a cell pours out four ticks of signal after each rest, and no more" {
  var cell = hungry_at(0.5, each(starves_after, streams_after, 850)), rng = random.new(1)
  var poured = List<Int>()
  for tick in 0..60 {
    var ground = Agar()
    ground.pour(pulsing, field.square_at(cell.at), 5)
    cell.tick(edit ground, edit rng)
    if ground.signal.amounts.sum() > 5 { poured.push(tick) }
  }

  expect poured == [5, 6, 7, 8, 46, 47, 48, 49]
}
