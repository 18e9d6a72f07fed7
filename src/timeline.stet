// A game with the computer's memory of it, and the points on this trip that people can go back to.
import ./cage { Seat }
import ./ending { most_moves_per_trip, most_steps_per_trip, moves_left, steps_per_undo }
import ./game { Event, Game, Move }
import ./limits { undos_per_trip }
import ./memory { Memory }
import ./narration { can_tell }

pub type CannotUndo = none_left | nothing_to_undo

// How things stood just before a move. The game includes its die.
pub data Snapshot { game: Game, memory: Memory }

// People sit in the first seats, and the computer plays the rest. All of its hamsters see the same
// events, so they share one memory.
pub type Timeline {
  pub readonly game: Game,
  pub readonly memory: Memory,
  pub readonly humans: Size,
  pub readonly earlier: List<Snapshot> = [],  // one for each move that can be taken back
  pub readonly undos_left: Size = undos_per_trip,
  pub readonly undos_made: Size = 0,  // in the whole game
}
  // The computer remembers every pick that stands, and no other.
  claim @memory.matches(@game.cage)
  claim is_playable(@game)

  // An undo can only lead to a person's turn on this trip, with the memory that went with it.
  claim every snapshot in @earlier {
    snapshot.game.turn() is some(turn)
      and turn.seat < @humans
      and snapshot.game.trip == @game.trip
      and snapshot.game.trips == @game.trips
      and snapshot.memory.matches(snapshot.game.cage)
      and is_playable(snapshot.game)
  }

  claim if @game.turn() is none { @earlier.is_empty() }
  claim @undos_left <= undos_per_trip
  claim @undos_made + @undos_to_come() <= undos_per_trip * @game.trips

// True if whoever's turn it is has a move to make, and no trip that's left can be overlong.
pub spec fn is_playable(game: Game) -> Bool {
  (if game.turn() is some(turn) { not game.is_idle(turn) } else { true })
    and moves_left(game) <= (game.trips - game.trip) * most_moves_per_trip
}

spec fn Timeline.undos_to_come(self) -> Int {
  if @game.turn() is none {
    0
  } else {
    @undos_left + undos_per_trip * (@game.trips - 1 - @game.trip)
  }
}

// No more moves and undos than this can still be made.
pub spec fn Timeline.steps_left(self) -> Int {
  claim 0 <= result <= @game.trips * most_steps_per_trip

  moves_left(@game) + @undos_to_come() * steps_per_undo
}

pub fn Timeline.new(take game: Game, humans: Size) -> Timeline {
  proved require every hamster in game.cage.hamsters { hamster.cheeks.size() == 0 }
  proved require is_playable(game)
  claim identical(result.game, old game) and result.humans == humans
  claim result.earlier.is_empty() and result.undos_left == 3 and result.undos_made == 0

  memory = Memory(game.cage.hamsters.size)
  Timeline { game, memory, humans }
}

pub fn Timeline.is_human_turn(self) -> Bool { @game.turn() is some(turn) and turn.seat < @humans }

pub fn Timeline.play(edit self, move: Move) -> List<Event> {
  claim succeeds == (old @game).allows(move)
  claim if fails { identical(self, old self) }
  claim if succeeds { @steps_left() < (old self).steps_left() }
  claim if succeeds {
    every event in result { can_tell(event, @game) }
  }

  claim @humans == old @humans and @undos_made == old @undos_made

  // Once a trip's scores are shown, it stands. Until then, each move of a person's can be undone.
  claim if succeeds {
    if result.last() is some(:trip_ended(_)) {
      @earlier.is_empty() and @undos_left == 3
    } else if (old self).is_human_turn() {
      identical(@earlier, old @earlier + [Snapshot { game: old @game, memory: old @memory }])
        and @undos_left == old @undos_left
    } else {
      identical(@earlier, old @earlier) and @undos_left == old @undos_left
    }
  }

  before: Snapshot? = if @is_human_turn() {
    Snapshot { game: @game, memory: @memory }
  } else {
    none
  }

  events = @game.play(move)
  @memory.watch(events)
  if events.last() is some(:trip_ended(_)) {
    @earlier.clear()
    @undos_left = undos_per_trip
  } else if before is some(snapshot) {
    @earlier.push(snapshot)
  }

  events
}

// Takes back a person's latest move, and all that followed it. Returns the seat that made it.
pub fn Timeline.undo(edit self) -> Seat {
  claim succeeds == (old @undos_left > 0 and not (old @earlier).is_empty())
  claim if fails { identical(self, old self) }

  // Everything is just as it was before that move, but for the undo that's been spent.
  claim if succeeds {
    identical(old @earlier, @earlier + [Snapshot { game: @game, memory: @memory }])
      and @undos_left == old @undos_left - 1
      and @undos_made == old @undos_made + 1
      and @humans == old @humans
  }

  claim if succeeds { @game.turn() is some(turn) and turn.seat == result }
  claim if succeeds { @steps_left() < (old self).steps_left() }
  claim never panics

  if @undos_left == 0 { fail CannotUndo.none_left }

  Snapshot { game, memory } = @earlier.pop() else fail CannotUndo.nothing_to_undo
  (@game, @memory) = (game, memory)
  @undos_left -= 1
  @undos_made += 1
  turn = @game.turn() else panic("a move was made from here")
  turn.seat
}
