test "a morsel goes from dish to cheek, back to the dish, and on to a rival's burrow" {
  var cage = Cage([[:corn, :pea, :nut, :corn]], hamsters: 2, trips: 1)
  cage.tuck(0, :left, 0, :corn)
  cage.tuck(0, :left, 0, :nut)
  cage.tuck(0, :left, 0, :pea)
  expect cage.dishes == [[:corn]]

  expect cage.spill(0, :left, 0) == :pea
  cage.tuck(1, :right, 0, :pea)
  expect cage.unload(1, :right, 0) == :pea
  expect cage.dishes == [[:corn]]
  expect cage.hamsters[0] == Hamster { cheeks: Cheeks([:corn, :nut]), burrow: [[]] }
  expect cage.hamsters[1] == Hamster { cheeks: Cheeks(), burrow: [[:pea]] }
}

test "a run doesn't carry over to the next trip" {
  var cage = Cage([[:nut, :nut, :nut, :nut]], hamsters: 1, trips: 2)
  for trip in 0..2 {
    for side in Side.all { cage.tuck(0, side, 0, :nut) }
    expect cage.unload_best(0, trip) == [:left, :right]
  }

  expect cage.hamsters[0].points() == 3 + 3
}
