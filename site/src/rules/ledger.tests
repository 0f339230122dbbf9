test "each strain's fates add up over several slugs" {
  var crew = fates.Crew(), book = Ledger()
  for reluctance in [10, 20, 90] { crew.join(:generous, 65, reluctance) }
  for reluctance in [10, 20, 90, 95] { crew.join(:cheat, 2, reluctance) }
  _ = crew.leave(6)
  for _ in 0..2 { book.add_fruiting(crew.fruit()) }

  expect book.of(:generous) == Fates { joined: 6, stalk: 4, spores: 2, trail: 0 }
  expect book.of(:fair) == Fates {}
  expect book.of(:cheat) == Fates { joined: 8, stalk: 0, spores: 6, trail: 2 }
}
