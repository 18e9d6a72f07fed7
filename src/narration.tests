import ./game { Move }
import ./turn_order { Turn }

test "runs are written in the order that they came" {
  expect runs([:corn, :corn, :pea, :corn]) == "corn x2, pea, corn"
  expect runs([]) == "nothing"
}

test "a short game is told from the first pick to the verdict" {
  var game = Game(2, 1, seed: 1), lines = List<Text>()
  expect verdict(game) == "Pip and Mabel share the win."

  food = game.cage.dishes[0][0]
  moves: List<Move> = [:tuck(food, :right), :go_home, :go_home, :unload_best]
  for move in moves {
    for event in game.play(move) { lines.push(tell(event, game)) }
  }

  expect lines.join("\n") == """
    Pip tucks the {food.name} in on the right.
    Mabel scurries home.
    Pip scurries home.
    Pip unloads: R

    === Scores after trip 1 ===
             total  trip
      Pip        1    +1  {food.name}
      Mabel      0    +0  nothing
    """
  expect verdict(game).starts_with("Pip wins")
}

test "a roll that equals the strain is told as a spill" {
  game = Game(2, 1, seed: 1)
  expect tell(:rolled(0, 2, 2), game).ends_with("Splutter!")
  expect tell(:rolled(0, 3, 2), game).ends_with("They hold.")
}

test "the scoreboard tells each total from the trip's own score, and the verdict names the winner" {
  var game = Game(2, 2, seed: 1), told = ""
  for _ in 0..2 {
    while game.turn() is some(Turn { seat, task: :pick(dish) }) {
      is_hungry = seat == 1 and game.cage.hamsters[seat].cheeks.size() == 0
      _ = game.play(if is_hungry { :tuck(game.cage.dishes[dish][0], :left) } else { :go_home })
    }

    for event in game.play(:unload_best) { told = tell(event, game) }
  }

  expect told == """

    === Scores after trip 2 ===
             total  trip
      Pip        0    +0  nothing
      Mabel      2    +1  {game.cage.hamsters[1].burrow[1][0].name}
    """
  expect verdict(game).starts_with("Mabel wins")
}

test "a hint names its move as it's typed" {
  cheeks = Cheeks([:corn, :corn])
  expect advise(Decision { move: :go_home }, cheeks) == "Hint: home"
  expect advise(Decision { move: :pass }, cheeks) == "Hint: pass"
  expect advise(Decision { move: :unload(:right) }, cheeks) == "Hint: right"

  // This tuck may spill, but the haul supposes that it doesn't.
  expect advise(Decision { move: :tuck(:corn, :left) }, cheeks) == "Hint: corn left (haul 3 to 6)"
  expect advise(Decision { move: :tuck(:pea, :right), thwarted: 2 }, cheeks)
    == "Hint: pea right (haul 3 to 4), to block Gus"
}
