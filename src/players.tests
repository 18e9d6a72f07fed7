// Plays whole games for the tests, with the memory that the computer would keep of them.
import random { Rng }
import ./cheeks { Side }
import ./foods { Food }
import ./game { Game, Move }
import ./memory { Memory }

// Plays a game to its end, and returns it. This fails if one of the player's moves is refused.
pub fn play_out(take game: Game, player: fn(Game, Memory) -> Move) -> Game {
  var memory = Memory(game.cage.hamsters.size)
  while game.turn() is not none { memory.watch(game.play(player(game, memory))) }

  game
}

// Plays a game to its end by wild moves, many of which are refused. It calls `check` at the start,
// and after each move that's made.
pub fn play_wildly(take game: Game, seed: Int, check: fn(Game, Memory)) {
  var memory = Memory(game.cage.hamsters.size), rng = random.stream(seed, 1)
  check(game, memory)
  while game.turn() is not none {
    memory.watch(game.play(wild_move(edit rng)) catch _ { continue })
    check(game, memory)
  }
}

// Any move at all, though seldom one that cuts a trip short.
pub fn wild_move(edit rng: Rng) -> Move {
  side = Side.all[rng.below(2)]
  match rng.below(45) {
    0 => :go_home
    1..=2 => :pass
    3..=4 => :unload_best
    5..=14 => :unload(side)
    15..=19 => :unload_food(Food.all[rng.below(6)])
    else => :tuck(Food.all[rng.below(6)], side)
  }
}
