// Runs one game at the terminal, a line at a time.
import io
import system
import ./board
import ./commands
import ./computer { Skill }
import ./game { Event, Game, Move, Turn }
import ./hints
import ./memory { Memory }
import ./narration
import ./sight { look }

const help: Str = embed "help.txt"

// People sit in the first seats, and the computer plays the rest. All of its hamsters see the same
// events, so they share one memory.
pub type Session { game: Game, memory: Memory, humans: Size, rivals: Skill, open_cheeks: Bool }
  // The computer remembers every pick.
  claim @memory.matches(@game.cage)

pub fn Session.new(take game: Game, humans: Size, rivals: Skill, open_cheeks: Bool) -> Session {
  proved require every hamster in game.cage.hamsters { hamster.cheeks.size() == 0 }

  memory = Memory(game.cage.hamsters.size)
  Session { game, memory, humans, rivals, open_cheeks }
}

// Plays until the game is over, a player quits or the input ends.
pub fn Session.run(edit self) {
  var heading = ""
  while @game.turn() is some(turn) {
    spec moves_left = @game.moves_left()
    latest = board.heading(@game, turn)
    if latest != heading { Console.print(latest) }
    heading = latest

    played = if turn.seat < @humans { @human_turn(turn) } else { @computer_turn(turn) }
    events = played else {
      Console.print("You curl up for a nap, and leave the game unfinished.")
      return
    }

    // Each time around makes a move, so this loop ends with the game.
    prove @game.moves_left() < moves_left
    for event in events { Console.print(narration.tell(event, @game)) }
  }

  Console.print("\n{narration.verdict(@game)}")
}

// True if the game is nearer its end, and these events can be told.
spec fn has_moved(before: Game, after: Game, events: [Event]) -> Bool {
  after.moves_left() < before.moves_left()
    and every event in events { narration.can_tell(event, after) }
}

fn Session.play(edit self, move: Move) -> List<Event> {
  claim if succeeds { has_moved(old @game, @game, result) }

  events = @game.play(move)
  @memory.watch(events)
  events
}

fn Session.computer_turn(edit self, turn: Turn) -> List<Event> {
  proved require @game.turn() == turn
  claim has_moved(old @game, @game, result)

  // The computer is given what a player sees and a true memory, and nothing more is slipped in.
  claim before computer.decide(sight, memory) {
    sight == look(old @game) and memory.matches((old @game).cage)
  }

  // One move is made, and it's the one that the computer chose from those alone.
  claim Game.play.calls.size == 1
  claim before Game.play(move: move) {
    last computer.decide returned chosen and chosen.move == move
  }

  // The computer's move is never refused.
  claim before Game.play(self: game, move: move) { game.allows(move) }
  claim never panics except ["deep recursion"]

  decision = computer.decide(look(@game), @memory, @rivals)
  if decision.thwarted is some(rival) { Console.print(narration.taunt(turn.seat, rival)) }
  @play(decision.move) catch _ { panic("a computer hamster's move is always allowed") }
}

// Asks until the player has made a move. Returns none if they leave instead.
fn Session.human_turn(edit self, turn: Turn) -> List<Event>? {
  proved require @game.turn() == turn
  claim if succeeds and result is some(events) { has_moved(old @game, @game, events) }

  Console.print(board.draw(@game, turn, @open_cheeks))
  loop {
    invariant identical(@game, old @game)

    Console.print(board.question(turn))
    line = try io.read_stdin_line(system.no_limit)
    match commands.parse(line.utf8_lossy()) {
      some(:play(move)) => {
        return @play(move) catch refusal {
          Console.print(narration.explain(refusal))
          continue
        }
      }
      some(:hint) => @give_hint(turn)
      some(:help) => Console.print("\n{help}{board.draw(@game, turn, @open_cheeks)}")
      some(:quit) => return none
      none => Console.print("That isn't a command. Type help to list them.")
    }
  }
}

fn Session.give_hint(self, turn: Turn) {
  hamster = @game.cage.hamsters[turn.seat]
  hint = hints.suggest(look(@game), @memory, hamster.burrow[@game.trip])
  Console.print(narration.advise(hint, hamster.cheeks))
}
