import ./game { Game, HamsterCount }
import ./sight { look }
import ./players { play_wildly }

test "at the burrow, a hint carries on the run that was started by hand" {
  var memory = Memory(2)
  memory.watch([:picked(0, :pea, :left), :picked(0, :corn, :right)])
  sight = Sight { seat: 0, task: :unload }
  expect suggest(sight, memory, []).move == :unload(:left)
  expect suggest(sight, memory, [:corn]).move == :unload(:right)
}

test "a hint can always be played, and at the burrow it's the first step of auto" (
  hamsters: HamsterCount,
  seed: Int,
) {
  play_wildly(Game(hamsters, 1, seed), seed, (game, memory) => {
    turn = game.turn() else return
    hint = suggest(look(game), memory, game.cage.hamsters[turn.seat].burrow[0])
    var followed = copy game, automatic = copy game
    expect followed.play(hint.move) succeeds
    if turn.task is :unload {
      expect automatic.play(:unload_best)[0] is :unloaded(_, order)
        and hint.move == :unload(order[0])
    }
  })
}
