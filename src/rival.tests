// Works out what a move leaves for a rival, by trying all that they could do and every roll of the
// die. It reads the game itself, and uses none of the computer's estimates.
import ./cage { Seat }
import ./cheeks { Cheeks, Side }
import ./foods { Food }
import ./game { Game, Move }
import ./turn_order { Turn }
import ./unloading { best_score }

// The rival's average haul after this move, any grab that they then have, and their picks at this
// dish, if they play for the most and nobody else takes anything.
pub fn haul_after(game: Game, move: Move, rival: Seat) -> F64 {
  Turn { seat, task } = game.turn() else panic("the game isn't over")
  :pick(at) | :grab(at) = task else panic("the turn is at a dish")
  (mine, theirs) = (game.cage.hamsters[seat].cheeks, game.cage.hamsters[rival].cheeks)
  picks = game.later_turns().count(turn => turn == Turn { seat: rival, task: :pick(at) })
  dish = if move is :tuck(food, _) {
    less(game.cage.dishes[at], food)
  } else {
    game.cage.dishes[at]
  }

  if game.later_turns().has(Turn { seat: rival, task: :grab(at) }) {
    spilled = if move is :tuck(food, _) { less(game.spilled, food) } else { game.spilled }
    best_grab(theirs, dish, spilled, picks)
  } else if task is :pick(_) and move is :tuck(food, side) {
    on_average(
      mine.with_morsel(side, food),
      (_, spilled) => best_grab(theirs, dish + spilled, spilled, picks),
    )
  } else {
    best_picks(theirs, dish, picks)
  }
}

fn best_grab(cheeks: Cheeks, dish: [Food], spilled: [Food], picks: Int) -> F64 {
  var best = best_picks(cheeks, dish, picks)
  for food in Food.all.filter(kind => spilled.has(kind)) {
    for side in Side.all {
      best = max(best, best_picks(cheeks.with_morsel(side, food), less(dish, food), picks))
    }
  }

  best
}

fn best_picks(cheeks: Cheeks, dish: [Food], picks: Int) -> F64 {
  var best = F64(best_score(cheeks))
  if picks == 0 { return best }

  for food in Food.all.filter(kind => dish.has(kind)) {
    for side in Side.all {
      haul = on_average(
        cheeks.with_morsel(side, food),
        (kept, spilled) => best_picks(kept, less(dish, food) + spilled, picks - 1),
      )
      best = max(best, haul)
    }
  }

  best
}

// `worth` is given what stays in these cheeks after a roll, and what spills.
fn on_average(cheeks: Cheeks, worth: fn(Cheeks, [Food]) -> F64) -> F64 {
  held = worth(cheeks, [])
  if cheeks.strain() == 0 { return held }

  var kept = copy cheeks, spilled = List<Food>()
  while kept.strain() > 0 {
    spilled.push(kept.pop(if kept.right.size > kept.left.size { :right } else { :left }))
  }

  lost = worth(kept, spilled)
  [1, 2, 3, 4, 5, 6].sum(roll => if roll <= cheeks.strain() { lost } else { held }) / 6.0
}

fn less(morsels: [Food], food: Food) -> List<Food> {
  var rest = copy morsels
  _ = rest.remove(rest.find(food) else panic("the food is there"))
  rest
}
