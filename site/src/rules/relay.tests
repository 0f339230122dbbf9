test "a rested cell relays a signal that just reaches the threshold, and nothing weaker" {
  var relay = Relay()
  expect not relay.hear(0.0)
  expect not relay.hear(0.999)
  expect not relay.hear(-5.0)
  expect not relay.hear(F32.nan())
  expect relay.hear(1.0)
}

test "in a constant din, a cell pulses once after each rest" {
  var relay = Relay(), relayed = List<Int>(), pouring = 0
  for tick in 0..100 {
    if relay.hear(50.0) { relayed.push(tick) }
    if relay.is_pulsing() { pouring += 1 }
  }

  expect relayed == [0, 41, 82]
  expect pouring == 12
}

test "a resting cell can't start a wave either" {
  var relay = Relay()
  expect relay.call()
  expect not relay.call()
}
