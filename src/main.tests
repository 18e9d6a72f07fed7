// Helpers for the tests in terminal/, which run the real main on a simulated machine. That folder
// has a file for each topic.
import random
import server/scenarios

// Its first dish is corn x2, apple, seed and berry, and its second is apple, corn and pea x3.
pub const duel = "--seed 1 --hamsters 2 --humans 2 --trips 1"

pub fn with_game(scene: fn()) { scenarios.run(main, autostart: false, scene) }

// These players favor the left cheek, so that they often spill.
pub fn wild_input(seed: Int, more_commands: Str = "") -> Text {
  commands = "al bl cl nl pl sl ".repeat(4)
    + "ar br cr nr pr sr l r l r a b c n p s auto pass home {more_commands}"
  var rng = random.new(seed)
  List
    .filled_by(1500, _ => rng.choice(commands.words().list()) else panic("there are commands"))
    .join("\n")
}
