// Puts what has happened into words.
import ./account { is_seated }
import ./cage { Seat }
import ./cast { cast }
import ./cheeks { Cheeks }
import ./computer { Decision }
import ./foods { Food, score }
import ./game { Event, Game, Refusal }
import ./timeline { CannotUndo }
import ./unloading { best_score }
import ./winners { leaders }

pub fn name(seat: Seat) -> Text { cast[seat].name }

// Writes each run once, as in "corn x3, pea".
pub fn runs(morsels: [Food]) -> Text {
  if morsels.is_empty() { return "nothing" }

  morsels
    .chunks_by(food => food)
    .map(run => if run.size == 1 { "{run[0].name}" } else { "{run[0].name} x{run.size}" })
    .join(", ")
}

// True if the hamster or the trip that this event names is in the game.
pub spec fn can_tell(event: Event, game: Game) -> Bool {
  is_seated(event, game.cage.hamsters.size)
    and (if event is :trip_ended(trip) { trip < game.trips } else { true })
}

// `game` is as the move that caused the event left it.
pub fn tell(event: Event, game: Game) -> Text {
  proved require can_tell(event, game)
  claim never panics

  match event {
    :picked(seat, food, side) => "{name(seat)} tucks the {food.name} in on the {side.name}."
    :rolled(seat, roll, strain) => {
      outcome = if roll <= strain { "Splutter!" } else { "They hold." }
      "  {name(seat)}'s cheeks wobble: a roll of {roll} against a strain of {strain}. {outcome}"
    }
    :spilled(seat, food, side) => "  The {food.name} pops out of {name(seat)}'s {side.name} cheek."
    :grabbed(seat, food, side) =>
      "{name(seat)} grabs the spilled {food.name}, and tucks it in on the {side.name}!"
    :went_home(seat) => "{name(seat)} scurries home."
    :unloaded(seat, sides) =>
      "{name(seat)} unloads: {sides.map(side => side.name[..1].upper_ascii()).join(" ")}"
    :trip_ended(trip) => scoreboard(game, trip)
  }
}

pub fn taunt(seat: Seat, rival: Seat) -> Text {
  "{name(seat)} remembers what {name(rival)} is saving, and {cast[seat].gloat}."
}

// `cheeks` are the player's own, before the move.
pub fn advise(hint: Decision, cheeks: Cheeks) -> Text {
  move = match hint.move {
    :tuck(food, side) => {
      after = best_score(cheeks.with_morsel(side, food))
      "{food.name} {side.name} (haul {best_score(cheeks)} to {after})"
    }
    :go_home => "home"
    :pass => "pass"
    :unload(side) => "{side.name}"
    :unload_food(food) => "{food.name}"
    :unload_best => "auto"
  }

  reason = if hint.thwarted is some(rival) { ", to block {name(rival)}" } else { "" }
  "Hint: {move}{reason}"
}

pub fn tell_undo(seat: Seat, undos_left: Size) -> Text {
  "{name(seat)} takes back a move ({undos_left} left this trip)."
}

fn scoreboard(game: Game, trip: Size) -> Text {
  var text = "\n=== Scores after trip {trip + 1} ===\n         total  trip"
  for seat, hamster in game.cage.hamsters {
    pile = hamster.burrow[trip]
    points = "{hamster.points()}".pad_start(6) + "+{score(pile)}".pad_start(6)
    text.add("\n  {name(seat).pad_end(6)}{points}  {runs(pile)}")
  }

  text
}

pub fn verdict(game: Game) -> Text {
  claim never panics

  match leaders(game) {
    [winner] => "{name(winner)} wins, and sleeps on a full burrow all winter."
    else => "{leaders(game).map(seat => name(seat)).join(" and ")} share the win."
  }
}

pub fn explain(refusal: Refusal) -> Text {
  match refusal {
    :game_over => "The game is over."
    :not_now(:pick(_)) => "You're at the dish. Name a food and a cheek, or type home."
    :not_now(:grab(_)) => "There's a spill. Name a spilled food and a cheek, or type pass."
    :not_now(:unload) => "You're at the burrow. Type left, right, a food or auto."
    :not_offered(food) => "There's no {food.name} to take."
    :empty_cheek(side) => "Your {side.name} cheek is empty."
    :not_carried(food) => "There's no {food.name} in your cheeks."
    :buried(food) => "Your {food.name} is behind other food."
  }
}

pub table explain_undo(refusal: CannotUndo) -> Str {
  :none_left       => "No undos are left on this trip."
  :nothing_to_undo => "There's nothing to undo on this trip."
}
