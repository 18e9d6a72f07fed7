// Runs one game at the terminal, a line at a time.
import big { Nat }
import io
import system
import ./board
import ./commands
import ./computer { Skill }
import ./game { Event, Game }
import ./hints
import ./narration
import ./sight { look }
import ./timeline { Timeline, is_playable }
import ./turn_order { Turn }

const help: Str = embed "help.txt"

// Hints are unlimited, so their count has no largest value.
pub type Session {
  timeline: Timeline,
  rivals: Skill,
  open_cheeks: Bool,
  hints_given: Nat = Nat.zero(),
}

pub fn Session.new(take game: Game, humans: Size, rivals: Skill, open_cheeks: Bool) -> Session {
  proved require every hamster in game.cage.hamsters { hamster.cheeks.size() == 0 }
  proved require is_playable(game)

  Session { timeline: Timeline(game, humans), rivals, open_cheeks }
}

// Plays until the game is over, a player quits or the input ends.
pub fn Session.run(edit self) {
  var heading = ""
  while @timeline.game.turn() is some(turn) {
    spec steps_left = @timeline.steps_left()
    latest = board.heading(@timeline.game, turn)
    if latest != heading { Console.print(latest) }
    heading = latest

    played = if @timeline.is_human_turn() { @human_turn(turn) } else { @computer_turn(turn) }
    events = played else {
      Console.print("You curl up for a nap, and leave the game unfinished.")
      return
    }

    // Each time around makes a move or spends an undo, so this loop ends with the game.
    prove @timeline.steps_left() < steps_left
    for event in events { Console.print(narration.tell(event, @timeline.game)) }
  }

  Console.print("\n{narration.verdict(@timeline.game)}")
  if not @hints_given.is_zero() or @timeline.undos_made > 0 {
    Console.print("Hints: {@hints_given}. Undos: {@timeline.undos_made}.")
  }
}

// True if the game is nearer its end, and these events can be told.
spec fn has_moved(before: Timeline, after: Timeline, events: [Event]) -> Bool {
  after.steps_left() < before.steps_left()
    and every event in events { narration.can_tell(event, after.game) }
}

fn Session.computer_turn(edit self, turn: Turn) -> List<Event> {
  proved require @timeline.game.turn() == turn
  claim has_moved(old @timeline, @timeline, result)

  // The computer is given what a player sees and a true memory, and nothing more is slipped in.
  claim before computer.decide(sight, memory, skill) {
    sight == look(old @timeline.game)
      and memory.matches((old @timeline.game).cage)
      and skill == old @rivals
  }

  // One move is made, and it's the one that the computer chose from those alone.
  claim Game.play.calls.size == 1
  claim before Game.play(move: move) {
    last computer.decide returned chosen and chosen.move == move
  }

  // The computer's move is never refused.
  claim before Game.play(self: game, move: move) { game.allows(move) }
  claim never panics except ["deep recursion"]

  decision = computer.decide(look(@timeline.game), @timeline.memory, @rivals)
  if decision.thwarted is some(rival) { Console.print(narration.taunt(turn.seat, rival)) }
  @timeline.play(decision.move) catch _ { panic("a computer hamster's move is always allowed") }
}

// Asks until the player has made a move, or taken one back, which has no events. Returns none if
// they leave instead.
fn Session.human_turn(edit self, turn: Turn) -> List<Event>? {
  proved require @timeline.game.turn() == turn
  claim if succeeds and result is some(events) { has_moved(old @timeline, @timeline, events) }

  Console.print(board.draw(@timeline.game, turn, @open_cheeks))
  loop {
    invariant identical(@timeline, old @timeline)

    Console.print(board.question(turn))
    line = try io.read_stdin_line(system.no_limit)
    match commands.parse(line.utf8_lossy()) {
      some(:play(move)) => {
        return @timeline.play(move) catch refusal {
          Console.print(narration.explain(refusal))
          continue
        }
      }
      some(:hint) => @give_hint(turn)
      some(:undo) => {
        seat = @timeline.undo() catch refusal {
          Console.print(narration.explain_undo(refusal))
          continue
        }

        Console.print(narration.tell_undo(seat, @timeline.undos_left))
        return []
      }
      some(:help) => Console.print("\n{help}{board.draw(@timeline.game, turn, @open_cheeks)}")
      some(:quit) => return none
      none => Console.print("That isn't a command. Type help to list them.")
    }
  }
}

fn Session.give_hint(edit self, turn: Turn) {
  proved require @timeline.game.turn() == turn
  claim never panics except ["deep recursion"]

  // A hint leaves no trace on play.
  claim identical(self, Session { ..old self, hints_given: @hints_given })

  // It rests on what the player sees, the picks that everyone saw, and the player's own pile.
  claim before hints.suggest(sight, memory, pile) {
    game = old @timeline.game
    sight == look(game)
      and memory.matches(game.cage)
      and pile == game.cage.hamsters[turn.seat].burrow[game.trip]
  }

  // One hint is told. It's the one that was worked out from those alone, and it may be played.
  claim narration.advise.calls.size == 1
  claim before narration.advise(hint, cheeks) {
    game = old @timeline.game
    last hints.suggest returned suggested
      and suggested == hint
      and game.allows(hint.move)
      and cheeks == game.cage.hamsters[turn.seat].cheeks
  }

  hamster = @timeline.game.cage.hamsters[turn.seat]
  hint = hints.suggest(look(@timeline.game), @timeline.memory, hamster.burrow[@timeline.game.trip])
  Console.print(narration.advise(hint, hamster.cheeks))
  @hints_given = @hints_given.add(Nat.from_u64(1))
}
