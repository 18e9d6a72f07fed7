// What a rival can still make of the dish in play: their haul on average, if they play for the most
// and nobody else takes anything. It looks no further than one grab and their picks at this dish.
import ./cage { Seat }
import ./cheeks { Cheeks, Side }
import ./foods { Food, without }
import ./game { Move }
import ./limits { most_morsels }
import ./odds { Spill, possible_spill }
import ./sight { Sight }
import ./turn_order { picks_per_dish }
import ./unloading { best_score }

// Returns the rival's outlook once the hamster whose turn it is has made this move.
pub fn after_move(sight: Sight, remembered: [Cheeks], move: Move, rival: Seat) -> F64 {
  proved require sight.seat < remembered.size and rival < remembered.size
  proved require every cheeks in remembered { cheeks.size() <= most_morsels }
  claim never panics except ["deep recursion"]

  theirs = remembered[rival]
  dish = left_by(move, sight.dish)
  picks = sight.picks_for(rival)
  if sight.task is :pick(_) and move is :tuck(food, side) {
    // The pick may spill, and then the rival has a grab.
    return after_roll(remembered[sight.seat].with_morsel(side, food), (_, spilled) => {
      with_grab(theirs, dish + spilled, spilled, picks)
    })
  }

  with_grab(
    theirs,
    dish,
    if sight.grabbers.has(rival) { left_by(move, sight.spilled) } else { [] },
    picks,
  )
}

fn left_by(move: Move, morsels: [Food]) -> List<Food> {
  if move is :tuck(food, _) { without(morsels, food) } else { morsels }
}

// The dish includes what's spilled.
fn with_grab(cheeks: Cheeks, dish: [Food], spilled: [Food], picks: Size) -> F64 {
  proved require cheeks.size() <= most_morsels
  claim never panics except ["deep recursion"]

  best_tuck(cheeks, spilled, with_picks(cheeks, dish, picks), (fuller, food) => {
    with_picks(fuller, without(dish, food), picks)
  })
}

fn with_picks(cheeks: Cheeks, dish: [Food], picks: Size) -> F64 {
  proved require cheeks.size() <= most_morsels + 1
  claim never panics except ["deep recursion"]

  prove picks_per_dish == 2  // So there's a case for each number of picks.
  match picks {
    0 => haul(cheeks)
    1 => with_last_pick(cheeks, dish)
    else => best_tuck(cheeks, dish, haul(cheeks), (fuller, food) => {
      after_roll(fuller, (kept, spilled) => with_last_pick(kept, without(dish, food) + spilled))
    })
  }
}

fn with_last_pick(cheeks: Cheeks, dish: [Food]) -> F64 {
  proved require cheeks.size() <= most_morsels + 2
  claim never panics except ["deep recursion"]

  best_tuck(cheeks, dish, haul(cheeks), (fuller, _) => after_roll(fuller, (kept, _) => haul(kept)))
}

// Returns the worth of the best way to take one of these morsels, or of going without.
inline fn best_tuck(
  cheeks: Cheeks,
  morsels: [Food],
  going_without: F64,
  worth: fn(Cheeks, Food) -> F64,
) -> F64 {
  var best = going_without
  for food in Food.all {
    if not morsels.has(food) { continue }
    for side in Side.all {
      best = max(best, worth(cheeks.with_morsel(side, food), food))
    }
  }

  best
}

// Averages over the roll that follows a pick. `worth` is given what's kept and what's spilled.
inline fn after_roll(cheeks: Cheeks, worth: fn(Cheeks, [Food]) -> F64) -> F64 {
  Spill { risk, kept, dropped } = possible_spill(cheeks) else return worth(cheeks, [])
  (1.0 - risk) * worth(cheeks, []) + risk * worth(kept, dropped)
}

fn haul(cheeks: Cheeks) -> F64 { F64(best_score(cheeks)) }
