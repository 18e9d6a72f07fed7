// A reckless player, for tests that play whole games.
import random { Rng }
import ./cheeks { Side }
import ./foods { Food }
import ./game { Move }

// Any move at all, though seldom one that cuts a trip short.
pub fn wild_move(edit rng: Rng) -> Move {
  side = Side.all[rng.below(2)]
  match rng.below(45) {
    0 => :go_home
    1..=2 => :pass
    3..=4 => :unload_best
    5..=14 => :unload(side)
    15..=19 => :unload_food(Food.all[rng.below(6)])
    else => :tuck(Food.all[rng.below(6)], side)
  }
}
