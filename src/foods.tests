test "runs score 1, 3, 6, 10 and 15" {
  expect List.filled_by(6, length => score(List.filled(length, Food.corn))) == [0, 1, 3, 6, 10, 15]
}

test "another food breaks a run" {
  expect score([:corn, :corn, :pea, :corn]) == 5
  expect last_run([:corn, :corn, :pea, :corn]) == Run { food: :corn, length: 1 }
}

test "a pile scores the sum of its runs" (pile: List<Food>) {
  var expected = 0
  for run in pile.chunks_by(food => food) { expected += run.size * (run.size + 1) / 2 }
  expect score(pile) == expected
}
