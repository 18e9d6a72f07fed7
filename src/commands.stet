// Reads a line that a player has typed.
import ./cheeks { Side }
import ./foods { Food }
import ./game { Move }

pub type Command = play(Move) | hint | undo | help | quit

// Returns none if the line isn't a command.
pub fn parse(line: Str) -> Command? {
  lower = line.lower_ascii()
  match lower.words().list() {
    ["home"] => :play(:go_home)
    ["pass"] => :play(:pass)
    ["auto"] => :play(:unload_best)
    ["hint"] => :hint
    ["undo"] => :undo
    ["help"] | ["?"] => :help
    ["quit"] => :quit
    [food, side] => parse_tuck(food, side)
    [word] => if parse_side(word) is some(side) {
      :play(:unload(side))
    } else if parse_food(word) is some(food) {
      :play(:unload_food(food))
    } else {
      parse_initials(word)
    }
    else => none
  }
}

// Reads "cl" as "corn left".
fn parse_initials(word: Str) -> Command? {
  if word.size != 2 or not word.is_ascii() { return none }
  parse_tuck(word[..1], word[1..])
}

fn parse_tuck(food: Str, side: Str) -> Command? {
  :play(:tuck(try parse_food(food), try parse_side(side)))
}

fn parse_food(word: Str) -> Food? { Food.all.first_where(food => food.name.starts_with(word)) }

fn parse_side(word: Str) -> Side? { Side.all.first_where(side => side.name.starts_with(word)) }
