import ./game { Game }

test "everyone picks twice from a dish, and the first pick moves on" {
  turns = Game(3, 1, seed: 1).turns
  expect turns[..12].map(turn => turn.seat) == [0, 1, 2, 0, 1, 2, 1, 2, 0, 1, 2, 0]
  expect turns[5].task == :pick(0) and turns[6].task == :pick(1)
}

test "each hamster gets to open a trip" {
  hamsters = each(2..5)
  for trip in 0..hamsters { expect turns_of_trip(hamsters, trip)[0].seat == trip }
}
