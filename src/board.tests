import ./game { HamsterCount }
import ./sight { look }
import ./players { play_wildly }

// Each pick takes the first morsel in the dish, and tucks it in on the next of these sides.
fn board_after(sides: [Side], open_cheeks: Bool = false, seed: Int = 1) -> Text {
  var game = Game(2, 1, seed)
  for side in sides {
    some(Turn { task: :pick(dish), .. }) = game.turn() else panic("expected a pick")
    _ = game.play(:tuck(game.cage.dishes[dish][0], side))
  }

  draw(game, game.turn() else panic("expected a turn"), open_cheeks)
}

test "a player sees their own cheeks, and only a rival's outermost morsels" {
  expect board_after([:left, :right, :left, :right]) == """

      Pip   (? seed =^.^= )
      Mabel       ( =^.^= berry apple)

      Haul: 2. Totals: Pip 0, Mabel 0
      Dish: apple, corn, pea x3
      Next: apple x2, berry, seed x2
      Spill risk: left safe, right 1 in 6
    """
}

test "open cheeks hide nothing" {
  expect not board_after([:left, :right, :left, :right], open_cheeks: true).contains("?")
}

test "the haul is what the best order would score, with runs that join across the cheeks" {
  expect standings(Game(3, 1, seed: 1), Cheeks([:corn, :pea], [:corn, :corn, :pea]))
    == "  Haul: 9. Totals: Pip 0, Mabel 0, Gus 0"
}

test "a certain spill is shown as 6 in 6, however great the strain" {
  expect risks(Cheeks(List.filled(6, Food.corn))) == "  Spill risk: left 6 in 6, right 5 in 6"
}

test "the next trip's first dish isn't on show" {
  expect draw(Game(2, 2, seed: 1), Turn { seat: 0, task: :pick(5) }, false)
    .contains("Next: the burrow")
}

test "the burrow shows the best score that's still in reach" {
  expect burrow(Cheeks([:corn], [:corn, :corn, :pea]), [:pea]) == """

      (corn =^o^= pea corn corn)
      Unloaded: pea (1 point)
      Best score in reach: 9
    """
  expect burrow(Cheeks([], [:corn, :corn, :pea]), [:pea, :corn]).ends_with("in reach: 6")
}

// Mabel spills on the second dish's first pick, before Pip has been shown the third.
test "a grab shows the dishes too, since the computer weighs the next one when it grabs" {
  expect board_after([:left, :left, :left, :left, :left], seed: 4) == """

      Pip   (berry nut =^.^= )
      Mabel   (? apple =^.^= )

      Haul: 2. Totals: Pip 0, Mabel 0
      Dish: apple, berry, nut x2, pea
      Next: apple, berry, corn x3
      Spilled: apple
    """
}

test "the board shows a person each morsel that the computer would see" (
  hamsters: HamsterCount,
  seed: Int,
) {
  play_wildly(Game(hamsters, 2, seed), seed, (game, _) => {
    turn = game.turn() else return
    sight = look(game)
    lines = draw(game, turn, open_cheeks: false).lines()
    expect sight.dish.is_empty() or lines.has("  Dish: {runs(sight.dish)}")
    expect sight.spilled.is_empty() or lines.has("  Spilled: {runs(sight.spilled)}")
    expect sight.next_dish.is_empty() or lines.has("  Next: {runs(sight.next_dish)}")
  })
}
