fn amount_at(field: Field, x: F32, y: F32) -> F32 { field.at(square_at(vec2(x, y))) }

test "spreading moves an amount outward, and keeps the share that's asked for" {
  var field = Field()
  field.add(square_at(vec2(30, -20)), 100)
  field.spread(0.5)
  for (x, y) in [(30, -20), (29, -20), (31, -20), (30, -21), (30, -19)] {
    expect amount_at(field, F32(x), F32(y)) == 10
  }

  expect field.amounts.count(amount => amount > 0) == 5
}

test "the slope points toward the source" {
  var field = Field()
  field.add(square_at(vec2(30, -20)), 8)
  expect field.slope(square_at(vec2(29, -20))) == vec2(4, 0)
  expect field.slope(square_at(vec2(30, -19))) == vec2(0, -4)
}

test "a brush changes its circle and nothing else" {
  var field = Field()
  field.brush(vec2(-40, 10), 5, (_, nearness) => nearness)
  expect amount_at(field, -40, 10) > 0.8
  expect 0 < amount_at(field, -36, 10) < 0.2
  expect amount_at(field, -36, 14) == 0
  expect field.amounts.count(amount => amount > 0) == 80
}

test "a brush may be anywhere, even far off the dish" (x: F32, y: F32) {
  var field = Field()
  field.brush(vec2(x, y), 5, (_, _) => 1)
  expect field.amounts.count(amount => amount > 0) <= 100
}
