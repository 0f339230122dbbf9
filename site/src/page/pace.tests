test "a second is twenty ticks at any frame rate" {
  frames = each(10, 30, 60, 144)
  var pace = Pace(), ticks = 0
  for _ in 0..frames { ticks += pace.advance(1001.0 / F64(frames)) }
  expect ticks == 20
}

test "a tab that was hidden doesn't rush to catch up" {
  var pace = Pace()
  expect pace.advance(3_600_000.0) == 3
}

test "speed multiplies the ticks, and a pause stops them" {
  var pace = Pace()
  expect pace.advance(50.0, speed: 3.0) == 3
  expect pace.advance(50.0, speed: 0.0) == 0
}
