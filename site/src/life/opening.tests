test "the first mounds rise at the cores of the spirals" {
  var start = new(1)
  while start.mounds.is_empty() { start.tick() }
  expect spirals.any(spiral => (spiral.core - start.mounds[0].at).length() < 12)
}
