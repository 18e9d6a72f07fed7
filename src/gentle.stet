// How a gentle hamster chooses its morsel. It looks at its own cheeks alone, so it can't block on
// purpose.
import ./cheeks { Cheeks, Side }
import ./foods { Food }
import ./game { Move }
import ./sight { Sight }
import ./unloading { best_score }

const most_strain = 1

pub data Tuck { food: Food, side: Side, haul: Int }

pub fn choose(sight: Sight, mine: Cheeks) -> Move {
  best = best_tuck(mine, sight.offered()) else return sight.going_without()
  :tuck(best.food, best.side)
}

// Returns none if every tuck would strain these cheeks too much.
pub fn best_tuck(cheeks: Cheeks, offered: [Food]) -> Tuck? {
  claim if result is some(tuck) { is_considered(tuck, cheeks, offered) }

  // It takes a tuck whenever there's one to consider, and no other would come before it.
  claim every food: Food {
    every side: Side {
      fuller = cheeks.with_morsel(side, food)
      if offered.has(food) and fuller.strain() <= 1 {
        result is some(tuck)
          and not comes_before(Tuck { food, side, haul: best_score(fuller) }, tuck, cheeks)
      }
    }
  }

  var tucks = List<Tuck>()
  for at, food in offered {
    invariant every tuck in tucks { is_considered(tuck, cheeks, offered) }

    // No tuck of a morsel that's been seen is missing, so the best of the list is the best of all.
    invariant every seen in offered[..at] {
      is_listed(tucks, cheeks, seen, :left) and is_listed(tucks, cheeks, seen, :right)
    }

    for tried, side in Side.all {
      invariant every tuck in tucks { is_considered(tuck, cheeks, offered) }
      invariant every seen in offered[..at] {
        is_listed(tucks, cheeks, seen, :left) and is_listed(tucks, cheeks, seen, :right)
      }

      invariant every done in Side.all[..tried] { is_listed(tucks, cheeks, food, done) }

      fuller = cheeks.with_morsel(side, food)
      if fuller.strain() <= most_strain {
        tucks.push(Tuck { food, side, haul: best_score(fuller) })
      }
    }
  }

  // The left is declared before the right, and the foods in the order of the alphabet.
  tucks.min_by(tuck => (-tuck.haul, cheeks.on(tuck.side).size, Int(tuck.side), Int(tuck.food)))
}

spec fn is_considered(tuck: Tuck, cheeks: Cheeks, offered: [Food]) -> Bool {
  fuller = cheeks.with_morsel(tuck.side, tuck.food)
  offered.has(tuck.food) and fuller.strain() <= 1 and tuck.haul == best_score(fuller)
}

spec fn comes_before(one: Tuck, other: Tuck, cheeks: Cheeks) -> Bool {
  if one.haul != other.haul { return one.haul > other.haul }
  if one.side == other.side { return Int(one.food) < Int(other.food) }
  (one.side == :left) == (cheeks.left.size <= cheeks.right.size)
}

spec fn is_listed(tucks: [Tuck], cheeks: Cheeks, food: Food, side: Side) -> Bool {
  fuller = cheeks.with_morsel(side, food)
  fuller.strain() > 1 or tucks.has(Tuck { food, side, haul: best_score(fuller) })
}
