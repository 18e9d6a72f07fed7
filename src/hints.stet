// Suggests a move to a person.
import ./computer { Decision }
import ./foods { Food, last_run }
import ./memory { Memory }
import ./sight { Sight }
import ./unloading { best_side }

// Like the computer, it isn't given the game. `pile` is what the player has unloaded on this trip.
pub fn suggest(sight: Sight, memory: Memory, pile: [Food]) -> Decision uses nothing {
  match sight.task {
    :pick(_) | :grab(_) => computer.decide(sight, memory, :sharp)
    :unload => Decision { move: :unload(best_side(memory.cheeks[sight.seat], last_run(pile))) }
  }
}
