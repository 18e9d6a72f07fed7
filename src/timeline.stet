// A game with the computer's memory of it, and the points on this trip that people can go back to.
import ./cage { Seat }
import ./game { Event, Game, Move }
import ./memory { Memory }

pub const undos_per_trip = 3

pub type CannotUndo = none_left | nothing_to_undo

// How things stood just before a move. The game includes its die.
pub data Snapshot { game: Game, memory: Memory }

// People sit in the first seats, and the computer plays the rest. All of its hamsters see the same
// events, so they share one memory.
pub type Timeline {
  pub readonly game: Game,
  pub readonly memory: Memory,
  pub readonly humans: Size,
  pub readonly earlier: List<Snapshot> = [],  // one for each move that can be taken back
  pub readonly undos_left: Size = undos_per_trip,
  pub readonly undos_made: Size = 0,  // in the whole game
}
  // The computer remembers every pick.
  claim @memory.matches(@game.cage)

pub fn Timeline.new(take game: Game, humans: Size) -> Timeline {
  proved require every hamster in game.cage.hamsters { hamster.cheeks.size() == 0 }

  memory = Memory(game.cage.hamsters.size)
  Timeline { game, memory, humans }
}

pub fn Timeline.is_human_turn(self) -> Bool { @game.turn() is some(turn) and turn.seat < @humans }

pub fn Timeline.play(edit self, move: Move) -> List<Event> {
  before: Snapshot? = if @is_human_turn() {
    Snapshot { game: @game, memory: @memory }
  } else {
    none
  }

  events = @game.play(move)
  @memory.watch(events)
  if events.last() is some(:trip_ended(_)) {
    @earlier.clear()
    @undos_left = undos_per_trip
  } else if before is some(snapshot) {
    @earlier.push(snapshot)
  }

  events
}

// Takes back a person's latest move, and all that followed it. Returns the seat that made it.
pub fn Timeline.undo(edit self) -> Seat {
  if @undos_left == 0 { fail CannotUndo.none_left }

  Snapshot { game, memory } = @earlier.pop() else fail CannotUndo.nothing_to_undo
  (@game, @memory) = (game, memory)
  @undos_left -= 1
  @undos_made += 1
  turn = @game.turn() else panic("a move was made from here")
  turn.seat
}
