// Draws what a player sees on their turn.
import ./cage { Seat }
import ./cheeks { Cheeks, Side }
import ./foods { Food, score }
import ./game { Game, Turn, die_faces, dishes_per_trip, spilling_rolls }
import ./narration { name, runs }

pub fn heading(game: Game, turn: Turn) -> Text {
  place = match turn.task {
    :pick(dish) | :grab(dish) => "dish {dish % dishes_per_trip + 1} of {dishes_per_trip}"
    :unload => "at the burrows"
  }

  "\n--- Trip {game.trip + 1} of {game.trips}, {place} ---"
}

// Unless `open_cheeks` is set, only the outermost morsels in rivals' cheeks are shown.
pub fn draw(game: Game, turn: Turn, open_cheeks: Bool) -> Text {
  hamster = game.cage.hamsters[turn.seat]
  details = match turn.task {
    :pick(dish) => {
      next = if game.dish_after(dish) is some(morsels) { menu(morsels) } else { "the burrow" }
      "  Dish: {menu(game.cage.dishes[dish])}\n  Next: {next}\n{risks(hamster.cheeks)}"
    }
    :grab(_) => "  Spilled: {menu(game.spilled)}"
    :unload => {
      pile = hamster.burrow[game.trip]
      "  Unloaded: {runs(pile)} ({score(pile).with_noun("point", "points")})"
    }
  }

  "\n{portraits(game, turn.seat, open_cheeks)}\n{details}"
}

pub fn question(turn: Turn) -> Text {
  match turn.task {
    :pick(_) => "{name(turn.seat)}, your pick? (FOOD left, FOOD right, home)"
    :grab(_) => "{name(turn.seat)}, grab one for free? (FOOD left, FOOD right, pass)"
    :unload => "{name(turn.seat)}, unload which cheek? (left, right, auto)"
  }
}

fn menu(morsels: [Food]) -> Text { runs(morsels.sorted_by(food => Int(food))) }

// One line for each hamster, with the faces lined up and the outermost morsels beside the mouth.
fn portraits(game: Game, viewer: Seat, open_cheeks: Bool) -> Text {
  var halves = List<(Text, Text)>()
  for seat, hamster in game.cage.hamsters {
    is_open = open_cheeks or seat == viewer
    left = labels(hamster.cheeks.left, is_open).join(" ")
    right = labels(hamster.cheeks.right, is_open).reversed().join(" ")
    halves.push(("({left}", "{right})"))
  }

  width = halves.map(((left, _)) => left.size).max() else panic("a game has hamsters")
  var text = ""
  for seat, (left, right) in halves {
    is_home = game.gone_home.has(seat)
    look = face(is_home, game.cage.hamsters[seat].cheeks.strain())
    note = if is_home { "  at home" } else { "" }
    text.add("  {name(seat).pad_end(6)}{left.pad_start(width)} ={look}= {right}{note}\n")
  }

  text
}

fn labels(cheek: [Food], is_open: Bool) -> List<Text> {
  List.filled_by(cheek.size, at => if is_open or at == cheek.size - 1 {
    "{cheek[at].name}"
  } else {
    "?"
  })
}

table face(is_home: Bool, strain: Int) -> Str {
  true | _ => "-.-"
  _    | 0 => "^.^"
  _    | 1 => "o.o"
  _    | 2 => "O.O"
  _    | _ => ">.<"
}

fn risks(cheeks: Cheeks) -> Text {
  odds = Side.all.map(side => {
    chances = spilling_rolls(cheeks.with_morsel(side, :seed))  // Every food strains a cheek alike.
    if chances == 0 { "{side.name} safe" } else { "{side.name} {chances} in {die_faces}" }
  })

  "  Spill risk: {odds.join(", ")}"
}
