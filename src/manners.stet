// How a hamster of each skill has to behave. These definitions are for the computer's claims, and
// say nothing of how a move is found.
import ./cheeks { Cheeks, is_comfortable }
import ./computer { Decision }
import ./game { Move }
import ./gentle
import ./sight { Sight }

// A gentle hamster never gloats, and its move depends on no cheeks but its own.
pub spec fn is_gentle(decision: Decision, sight: Sight, mine: Cheeks) -> Bool {
  decision.thwarted is none
    and if sight.task is :unload {
      decision.move == :unload_best
    } else if gentle.best_tuck(mine, sight.offered()) is some(best) {
      decision.move == :tuck(best.food, best.side)
    } else {
      decision.move is :go_home | :pass
    }
}

// A hamster passes only to save room for a safe pick, and doesn't go home while it could make one.
pub spec fn wastes_no_room(move: Move, sight: Sight, mine: Cheeks) -> Bool {
  sight.offered().is_empty() or match move {
    :pass => sight.picks_left > 0 and has_room(mine)
    :go_home => not has_room(mine)
    else => true
  }
}

pub spec fn has_room(cheeks: Cheeks) -> Bool {
  is_comfortable(cheeks.left.size + 1, cheeks.right.size)
    or is_comfortable(cheeks.left.size, cheeks.right.size + 1)
}
