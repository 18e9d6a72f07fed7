// Reads the options, and starts a game.
must not panic

import cli
import io
import ./computer { Skill }
import ./game { Game, HamsterCount, TripCount }
import ./session { Session }

// Two Full Cheeks: draft food into two stacks, and unload it in runs that match.
data Options {
  hamsters: HamsterCount = 3,  // how many hamsters play
  humans: Size = 1,  // how many of them are played by people, or 0 to watch
  rivals: Skill = :sharp,  // how the computer plays: gentle rivals never block on purpose
  trips: TripCount?,  // how many trips they make (one for each hamster by default)
  seed: Int?,  // repeat the dishes and dice of a game with the same --hamsters and --trips
  open_cheeks: Bool,  // show everything in rivals' cheeks
} where humans <= hamsters, "--humans is more than --hamsters"

Options is cli.Cli { rivals as "--rivals" }

fn main() -> u8 {
  // This proves the guards for the calls that are really made. The `must` line adds the stack.
  claim never panics except ["deep recursion"]

  options = cli.read<Options>("cheeks") catch e { return cli.report(e) }
  seed = options.seed else Random.below(1_000_000_000)
  Console.print("TWO FULL CHEEKS  (=^.^=)  seed {seed}")
  Console.print("Runs of matching food score, but what goes in last comes out first.")
  Console.print("Type a pick such as \"corn left\" or \"cl\", or help for the rules.")
  Console.print("New to this? Try hint, undo and --rivals gentle.")

  game = Game(options.hamsters, options.trips else options.hamsters, seed)
  var session = Session(game, options.humans, options.rivals, options.open_cheeks)
  session.run() catch e { return io.report(1, "cheeks: {e}") }

  0
}
