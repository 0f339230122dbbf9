test "a bar is shared out among the strains that have cells, with cheats at the bottom" {
  expect blocks_of(ByStrain { values: [5, 2, 1] }) == [
    Block { strain: :generous, top: 0, share: 0.625 },
    Block { strain: :fair, top: 50, share: 0.25 },
    Block { strain: :cheat, top: 70, share: 0.125 },
  ]
  expect blocks_of(ByStrain { values: [0, 0, 3] }) == [Block { strain: :cheat, top: 0, share: 1 }]
}

test "a generation with no survivor has no bar" {
  expect blocks_of(ByStrain { values: [0, 0, 0] }).is_empty()
}
