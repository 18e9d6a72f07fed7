import ./game { Game }

test "each trip serves the same amount of every food" (hamsters: HamsterCount, seed: Int) {
  dishes = Game(hamsters, 2, seed).cage.dishes
  expect dishes.size == 12 and dishes.all(dish => dish.size == 2 * hamsters + 1)
  for trip in dishes.chunks(6) {
    for food in Food.all {
      expect trip.sum(dish => dish.count(morsel => morsel == food)) == 2 * hamsters + 1
    }
  }
}
