// A game together with the computer's memory of it, which only ever change together.
import ./game { Event, Game, Move }
import ./memory { Memory }

// All of the computer's hamsters see the same events, so they share one memory.
pub type Timeline { pub readonly game: Game, pub readonly memory: Memory }
  // The computer remembers every pick.
  claim @memory.matches(@game.cage)

pub fn Timeline.new(take game: Game) -> Timeline {
  proved require every hamster in game.cage.hamsters { hamster.cheeks.size() == 0 }

  memory = Memory(game.cage.hamsters.size)
  Timeline { game, memory }
}

pub fn Timeline.play(edit self, move: Move) -> List<Event> {
  events = @game.play(move)
  @memory.watch(events)
  events
}
