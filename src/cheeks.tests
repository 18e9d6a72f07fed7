fn strain_of(left: Size, right: Size) -> Int {
  Cheeks(List.filled(left, Food.nut), List.filled(right, Food.pea)).strain()
}

test "what went in last comes out first" {
  var cheeks = Cheeks()
  cheeks.push(:left, :apple)
  cheeks.push(:right, :berry)
  cheeks.push(:left, :corn)
  expect cheeks.pop(:left) == :corn
  expect cheeks.pop(:left) == :apple
  expect cheeks == Cheeks([], [:berry])
}

test "strain counts overfull and lopsided morsels" {
  expect strain_of(0, 2) == 0
  expect strain_of(4, 4) == 0
  expect strain_of(0, 3) == 1
  expect strain_of(5, 4) == 1
  expect strain_of(5, 5) == 2
  expect strain_of(6, 1) == 5
}

test "the strain that's foreseen is the one that any food then brings" (
  cheeks: Cheeks,
  side: Side,
  food: Food,
) {
  expect cheeks.strain_with(side) == cheeks.with_morsel(side, food).strain()
}

test "losing a morsel from the fuller side always eases a strain" (before: Cheeks) {
  if before.strain() == 0 { return }
  var after = copy before
  _ = after.pop(after.fuller_side())
  expect after.strain() < before.strain()
}
