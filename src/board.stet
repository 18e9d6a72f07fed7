// Draws what a player sees on their turn.
import ./cage { Seat }
import ./cheeks { Cheeks, Side }
import ./foods { Food, last_run, score, sorted }
import ./game { Game }
import ./limits { most_morsels }
import ./narration { name, runs }
import ./odds { die_faces, spilling_rolls }
import ./turn_order { Turn, dishes_per_trip }
import ./unloading { best_score }

pub fn heading(game: Game, turn: Turn) -> Text {
  place = match turn.task {
    :pick(dish) | :grab(dish) => "dish {dish % dishes_per_trip + 1} of {dishes_per_trip}"
    :unload => "at the burrows"
  }

  "\n--- Trip {game.trip + 1} of {game.trips}, {place} ---"
}

// Unless `open_cheeks` is set, only the outermost morsels in rivals' cheeks are shown.
pub fn draw(game: Game, turn: Turn, open_cheeks: Bool) -> Text {
  proved require game.turn() == turn
  claim never panics except ["deep recursion"]

  hamster = game.cage.hamsters[turn.seat]
  above_dish = "\n{portraits(game, turn.seat, open_cheeks)}\n{standings(game, hamster.cheeks)}"
  match turn.task {
    :pick(dish) => "{above_dish}\n{dishes(game, dish)}\n{risks(hamster.cheeks)}"
    :grab(dish) => "{above_dish}\n{dishes(game, dish)}\n  Spilled: {menu(game.spilled)}"
    :unload => burrow(hamster.cheeks, hamster.burrow[game.trip])
  }
}

pub fn question(turn: Turn) -> Text {
  match turn.task {
    :pick(_) => "{name(turn.seat)}, your pick? (FOOD left, FOOD right, home)"
    :grab(_) => "{name(turn.seat)}, grab one for free? (FOOD left, FOOD right, pass)"
    :unload => "{name(turn.seat)}, unload which cheek? (left, right, FOOD, auto)"
  }
}

// Nobody unloads until the picking is over, so at a dish all points are from finished trips.
fn standings(game: Game, cheeks: Cheeks) -> Text {
  hamsters = game.cage.hamsters
  totals = List.filled_by(hamsters.size, seat => "{name(seat)} {hamsters[seat].points()}")
  "  Haul: {best_score(cheeks)}. Totals: {totals.join(", ")}"
}

fn dishes(game: Game, dish: Size) -> Text {
  proved require dish < game.cage.dishes.size

  next = if game.dish_after(dish) is some(morsels) { menu(morsels) } else { "the burrow" }
  "  Dish: {menu(game.cage.dishes[dish])}\n  Next: {next}"
}

// The best score that's still in reach gives someone who unloads by hand a target.
fn burrow(cheeks: Cheeks, pile: [Food]) -> Text {
  proved require cheeks.size() + pile.size <= most_morsels

  (left, right) = halves_of(cheeks, is_open: true)
  points = score(pile)
  in_reach = points + best_score(cheeks, last_run(pile))
  """

      {left} =^o^= {right}
      Unloaded: {runs(pile)} ({points.with_noun("point", "points")})
      Best score in reach: {in_reach}
    """
}

fn menu(morsels: [Food]) -> Text { runs(sorted(morsels)) }

// One line for each hamster, with the faces lined up and the outermost morsels beside the mouth.
fn portraits(game: Game, viewer: Seat, open_cheeks: Bool) -> Text {
  var halves = List<(Text, Text)>()
  for seat, hamster in game.cage.hamsters {
    halves.push(halves_of(hamster.cheeks, is_open: open_cheeks or seat == viewer))
  }

  width = halves.map(((left, _)) => left.size).max() else panic("a game has hamsters")
  var text = ""
  for seat, (left, right) in halves {
    is_home = game.gone_home.has(seat)
    look = face(is_home, game.cage.hamsters[seat].cheeks.strain())
    note = if is_home { "  at home" } else { "" }
    text.add("  {name(seat).pad_end(6)}{left.pad_start(width)} ={look}= {right}{note}\n")
  }

  text
}

fn halves_of(cheeks: Cheeks, is_open: Bool) -> (Text, Text) {
  left = labels(cheeks.left, is_open).join(" ")
  right = labels(cheeks.right, is_open).reversed().join(" ")
  ("({left}", "{right})")
}

fn labels(cheek: [Food], is_open: Bool) -> List<Text> {
  List.filled_by(cheek.size, at => if is_open or at == cheek.size - 1 {
    "{cheek[at].name}"
  } else {
    "?"
  })
}

table face(is_home: Bool, strain: Int) -> Str {
  true | _ => "-.-"
  _    | 0 => "^.^"
  _    | 1 => "o.o"
  _    | 2 => "O.O"
  _    | _ => ">.<"
}

fn risks(cheeks: Cheeks) -> Text {
  odds = Side.all.map(side => {
    chances = spilling_rolls(cheeks.strain_with(side))
    if chances == 0 { "{side.name} safe" } else { "{side.name} {chances} in {die_faces}" }
  })

  "  Spill risk: {odds.join(", ")}"
}
