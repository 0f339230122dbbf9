fn crew_of(volunteers: Int, shirkers: Int) -> Crew {
  var crew = Crew()
  for _ in 0..volunteers { crew.join(:generous, 100, 0) }
  for _ in 0..shirkers { crew.join(:cheat, 0, 0) }
  crew
}

test "the willing become the stalk, the rest become spores, and a straggler is neither" {
  var crew = crew_of(2, 3)
  expect crew.leave(3).number == 3

  outcome = crew.fruit()
  expect outcome.stalk.map(cell => cell.number) == [0, 1]
  expect outcome.spores.map(cell => cell.number) == [2, 4]
  expect outcome.trail.map(cell => cell.number) == [3]
  expect outcome.service() == 50
}

test "a strain's willingness is the percent of its cells that serve" (willingness: Percent) {
  var crew = Crew()
  for reluctance in 0..100 { crew.join(:fair, willingness, reluctance) }
  expect crew.fruit().stalk.size == willingness
}

test "a stalk stands if one cell in four serves, and not with one fewer" {
  expect crew_of(25, 75).fruit().can_stand()
  expect not crew_of(24, 76).fruit().can_stand()
  expect not crew_of(249, 751).fruit().can_stand()
}

test "a slug that has lost every cell makes no stalk" {
  var crew = crew_of(1, 0)
  _ = crew.leave(0)
  expect not crew.fruit().can_stand()
}
