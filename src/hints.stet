// Suggests a move to a person.
import ./cast { cast }
import ./computer { Decision }
import ./foods { Food, last_run }
import ./limits { most_morsels }
import ./memory { Memory }
import ./sight { Sight }
import ./unloading { best_side }

// Like the computer, it isn't given the game. `pile` is what the player has unloaded on this trip.
pub fn suggest(sight: Sight, memory: Memory, pile: [Food]) -> Decision uses nothing {
  require sight.seat < memory.cheeks.size <= cast.size
  proved require every cheeks in memory.cheeks { cheeks.size() <= most_morsels }
  proved require pile.size <= most_morsels
  claim if sight.task is not :unload {
    result == computer.decide(sight, memory, :sharp) and sight.invites(result.move)
  }

  claim if sight.task is :unload and memory.cheeks[sight.seat].size() > 0 {
    result.move is :unload(side) and not memory.cheeks[sight.seat].on(side).is_empty()
  }

  claim if result.thwarted is some(rival) { rival < memory.cheeks.size }
  claim never panics except ["deep recursion"]

  match sight.task {
    :pick(_) | :grab(_) => computer.decide(sight, memory, :sharp)
    :unload => Decision { move: :unload(best_side(memory.cheeks[sight.seat], last_run(pile))) }
  }
}
