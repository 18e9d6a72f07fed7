// How a gentle hamster chooses its morsel. It looks at its own cheeks alone, so it can't block on
// purpose.
import ./cheeks { Cheeks, Side }
import ./foods { Food }
import ./unloading { best_score }

const most_strain = 1

pub data Tuck { food: Food, side: Side, haul: Int }

// Returns none if every tuck would strain these cheeks too much.
pub fn best_tuck(cheeks: Cheeks, offered: [Food]) -> Tuck? {
  claim if result is some(tuck) { offered.has(tuck.food) }

  var tucks = List<Tuck>()
  for food in Food.all {
    if not offered.has(food) { continue }
    for side in Side.all {
      fuller = cheeks.with_morsel(side, food)
      if fuller.strain() <= most_strain {
        tucks.push(Tuck { food, side, haul: best_score(fuller) })
      }
    }
  }

  // The left is declared before the right, and the foods in the order of the alphabet.
  tucks.min_by(tuck => (-tuck.haul, cheeks.on(tuck.side).size, Int(tuck.side), Int(tuck.food)))
}
