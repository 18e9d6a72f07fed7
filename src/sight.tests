test "it sees this dish, the next one and the order of turns, as a player does" {
  expect look(Game(2, 1, seed: 1)) == Sight {
    seat: 0,
    task: :pick(0),
    offered: [:apple, :berry, :corn, :corn, :seed],
    next_dish: [:apple, :corn, :pea, :pea, :pea],
    waiting: [1, 0, 1],
    picks_left: 11,
  }
}
