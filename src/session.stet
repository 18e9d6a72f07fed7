// Runs one game at the terminal, a line at a time.
import io
import system
import ./board
import ./commands
import ./game { Event, Game, Turn }
import ./narration

const help: Str = embed "help.txt"

pub data Session { game: Game, open_cheeks: Bool }

// Plays until the game is over, a player quits or the input ends.
pub fn Session.run(edit self) {
  var heading = ""
  while @game.turn() is some(turn) {
    latest = board.heading(@game, turn)
    if latest != heading { Console.print(latest) }
    heading = latest

    events = @human_turn(turn) else {
      Console.print("You curl up for a nap, and leave the game unfinished.")
      return
    }

    for event in events { Console.print(narration.tell(event, @game)) }
  }

  Console.print("\n{narration.verdict(@game)}")
}

// Asks until the player has made a move. Returns none if they leave instead.
fn Session.human_turn(edit self, turn: Turn) -> List<Event>? {
  Console.print(board.draw(@game, turn, @open_cheeks))
  loop {
    Console.print(board.question(turn))
    line = try io.read_stdin_line(system.no_limit)
    match commands.parse(line.utf8_lossy()) {
      some(:play(move)) => {
        return @game.play(move) catch refusal {
          Console.print(narration.explain(refusal))
          continue
        }
      }
      some(:help) => Console.print("\n{help}{board.draw(@game, turn, @open_cheeks)}")
      some(:quit) => return none
      none => Console.print("That isn't a command. Type help to list them.")
    }
  }
}
