// What each tuck is worth to a sharp hamster itself, with no thought for its rivals.
import ./cheeks { Cheeks, Side, comfortable_size }
import ./foods { Food, without }
import ./game { Move }
import ./limits { most_morsels }
import ./manners { has_room }
import ./odds { Spill, possible_spill }
import ./sight { Sight }
import ./unloading { best_score, every_morsel_adds }

// Rough odds of getting a food later on: for any food, and for each of it in sight, up to two.
const odds_unseen = 0.1
const odds_in_sight = 0.25

// Roughly what a later pick would score, if a grab didn't take up its room.
pub const worth_of_room = 1.5

// What a tuck is worth to the hamster itself, in points. The margin is how much better it is than
// going without, and the prospect counts the picks to come as well.
pub data Choice { food: Food, side: Side, is_risky: Bool, margin: F64, prospect: F64 }

pub fn Choice.move(self) -> Move { :tuck(@food, @side) }

pub fn Choice.is_wanted(self) -> Bool { is_more(@margin, 0.0) }

// A choice is a sacrifice if the hamster likes it less than its favorite, which is the tuck that it
// would make for its own sake, or none if it would go without.
pub fn Choice.is_sacrifice(self, favorite: Choice?) -> Bool {
  if favorite is some(liked) { is_more(liked.prospect, @prospect) } else { is_more(0.0, @margin) }
}

// Estimates that are really equal can differ in their last digits, from the order of their sums.
pub fn is_more(points: F64, than: F64) -> Bool { points > than + 0.000_000_001 }

// Weighs each way to take a morsel.
pub fn own_choices(sight: Sight, mine: Cheeks, caution: F64) -> List<Choice> {
  proved require mine.size() <= most_morsels
  claim never panics except ["deep recursion"]
  claim every choice in result { sight.offered().has(choice.food) }
  claim if is_free(sight, mine) and not sight.offered().is_empty() { wants_any(result) }

  threshold = if is_saving_room(sight, mine) { worth_of_room } else { 0.0 }
  var choices = List<Choice>()
  for at, food in Food.all {
    invariant if is_free(sight, mine) and any seen in Food.all[..at] { sight.offered().has(seen) } {
      wants_any(choices)
    }

    if not sight.offered().has(food) { continue }
    rest = without(sight.offered(), food)
    for tried, side in Side.all {
      invariant if is_free(sight, mine) and any done in Side.all[..tried] {
        sight.task is :grab(_) or mine.with_morsel(done, food).are_comfortable()
      } {
        wants_any(choices)
      }

      fuller = mine.with_morsel(side, food)
      proof every_morsel_adds(mine, fuller, side, food)
      gain = if sight.task is :grab(_) {
        sure_gain(mine, fuller)
      } else {
        expected_gain(mine, fuller, caution)
      }

      prospect = gain + promise(fuller, sight, rest)
      is_risky = sight.task is :pick(_) and fuller.strain() > 0
      choices.push(Choice { food, side, is_risky, margin: gain - threshold, prospect })
    }
  }

  choices
}

// True if a grab would take up room that a safe pick could have used.
fn is_saving_room(sight: Sight, mine: Cheeks) -> Bool {
  sight.task is :grab(_)
    and mine.size() + sight.picks_left > 2 * comfortable_size
    and sight.picks_left > 0
    and mine.has_safe_side()
}

// The points that a grab adds, since it rolls no die.
fn sure_gain(before: Cheeks, after: Cheeks) -> F64 {
  claim if best_score(after) > best_score(before) { result >= 1.0 }

  F64(best_score(after) - best_score(before))
}

// The points that a pick adds on average, given that it may end in a spill.
pub fn expected_gain(before: Cheeks, after: Cheeks, caution: F64) -> F64 {
  claim if best_score(after) > best_score(before) and after.strain() == 0 { result >= 1.0 }

  had = best_score(before)
  gain = F64(best_score(after) - had)
  Spill { risk, kept, .. } = possible_spill(after) else return gain
  (1.0 - risk) * gain - risk * caution * F64(had - best_score(kept))
}

// Estimates how well these cheeks are set up for the picks to come.
fn promise(cheeks: Cheeks, sight: Sight, rest: [Food]) -> F64 {
  if sight.picks_left == 0 { return 0.0 }

  // What's left on offer counts only between the hamster's two picks at a dish, and not at a grab.
  picks_again = sight.task is :pick(_) and sight.pickers.has(sight.seat)
  in_sight = if picks_again { rest + sight.next_dish } else { sight.next_dish }
  var total = 0.0
  for food in Food.all {
    seen = min(in_sight.count(morsel => morsel == food), 2)
    total += (odds_unseen + odds_in_sight * F64(seen)) * appetite(cheeks, food)
  }

  total
}

// What a pick or a grab of this food is worth, to a hamster who could also go without.
pub fn appetite(cheeks: Cheeks, food: Food, is_grab: Bool = false) -> F64 {
  var best = 0.0
  for side in Side.all {
    fuller = cheeks.with_morsel(side, food)
    gain = if is_grab {
      sure_gain(cheeks, fuller) - worth_of_room
    } else {
      expected_gain(cheeks, fuller, 1.0)
    }

    best = max(best, gain)
  }

  best
}

spec fn wants_any(choices: [Choice]) -> Bool {
  any choice in choices { choice.is_wanted() }
}

// True if the hamster could take a morsel with no risk, and has no room to save.
spec fn is_free(sight: Sight, mine: Cheeks) -> Bool {
  if sight.task is :grab(_) { sight.picks_left == 0 or not has_room(mine) } else { has_room(mine) }
}
