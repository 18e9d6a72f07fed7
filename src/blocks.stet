// What a sharp hamster's tuck costs a rival, by taking a morsel that they could have used.
import ./cage { Seat }
import ./cheeks { Cheeks }
import ./foods { Food, without }
import ./limits { most_morsels }
import ./outlook
import ./sight { Sight }
import ./tucks { Choice, appetite, is_more }

// The harm is the points that the victim loses by this choice.
pub data Plan { choice: Choice, victim: Seat, harm: F64 }

pub fn Plan.worth(self, spite: F64) -> F64 { @choice.prospect + spite * @harm }

// True if this is better than going without, counting what the victim loses.
pub fn Plan.is_worthwhile(self, spite: F64) -> Bool {
  @choice.is_wanted() or is_more(@choice.margin + spite * @harm, 0.0)
}

// False if going without would beat this, or the favorite would even with no harm to its credit.
fn Plan.could_win(self, favorite: Choice?, spite: F64) -> Bool {
  @is_worthwhile(spite) and not (favorite is some(liked) and is_more(liked.prospect, @worth(spite)))
}

// Finds the rival who loses most by each choice, and how much that is.
pub fn plan_blocks(
  choices: [Choice],
  favorite: Choice?,
  sight: Sight,
  remembered: [Cheeks],
  spite: F64,
) -> List<Plan> {
  proved require sight.seat < remembered.size
  proved require every cheeks in remembered { cheeks.size() <= most_morsels }
  claim never panics except ["deep recursion"]
  claim are_plans_for(result, choices, sight.seat, remembered.size)

  var plans = choices.map(choice => Plan { choice, victim: sight.seat, harm: 0.0 })
  for rival, cheeks in remembered {
    invariant are_plans_for(plans, choices, sight.seat, remembered.size)

    if rival == sight.seat { continue }
    losses = rough_losses(sight, rival, cheeks)
    for at, choice in choices {
      invariant are_plans_for(plans, choices, sight.seat, remembered.size)

      // Looking ahead is slow, and can only lower the harm, so it's kept for blocks that could win.
      block = Plan { choice, victim: rival, harm: losses[Int(choice.food)] }
      if not is_more(block.harm, plans[at].harm) or not block.could_win(favorite, spite) {
        continue
      }

      harm = real_harm(block, favorite, sight, remembered)
      if is_more(harm, plans[at].harm) { plans[at] = Plan { ..block, harm } }
    }
  }

  plans
}

// Estimates, for each food, the points that this rival loses if a morsel of it is gone for good.
fn rough_losses(sight: Sight, rival: Seat, cheeks: Cheeks) -> List<F64> {
  grabs = sight.grabbers.count(seat => seat == rival)
  at_grab = losses_from(sight.spilled, cheeks, grabs, is_grab: true)
  at_picks = losses_from(sight.dish, cheeks, sight.picks_for(rival), is_grab: false)

  // A rival who could grab the morsel or pick it only loses it once.
  Food.all.map(food => max(at_grab[Int(food)], at_picks[Int(food)]))
}

fn losses_from(morsels: [Food], cheeks: Cheeks, turns: Size, is_grab: Bool) -> List<F64> {
  if turns == 0 { return List.filled(Food.all.size, 0.0) }

  appetites = Food.all.map(food => appetite(cheeks, food, is_grab))
  undisturbed = best_haul(appetites, morsels, turns)
  Food.all.map(food => undisturbed - best_haul(appetites, without(morsels, food), turns))
}

fn best_haul(appetites: [F64], morsels: [Food], turns: Size) -> F64 {
  morsels.map(food => appetites[Int(food)]).sorted_by(points => points).last_items(turns).sum()
}

// Checks a block's rough harm against what the victim could really do next. A risky pick counts for
// no more than it denies them. A sacrifice counts for nothing unless it leaves them worse off than
// both going without and the favorite would.
fn real_harm(block: Plan, favorite: Choice?, sight: Sight, remembered: [Cheeks]) -> F64 {
  proved require sight.seat < remembered.size and block.victim < remembered.size
  proved require every cheeks in remembered { cheeks.size() <= most_morsels }
  claim never panics except ["deep recursion"]

  Plan { choice, victim, harm } = block
  is_sacrifice = choice.is_sacrifice(favorite)
  if not choice.is_risky and not is_sacrifice { return harm }

  left = outlook.after_move(sight, remembered, choice.move(), victim)
  denied = outlook.after_move(sight, remembered, sight.going_without(), victim) - left
  is_in_vain = not is_more(denied, 0.0)
    or (is_sacrifice
      and favorite is some(liked)
      and not is_more(outlook.after_move(sight, remembered, liked.move(), victim), left))
  if is_in_vain { 0.0 } else if choice.is_risky { min(harm, denied) } else { harm }
}

spec fn are_plans_for(plans: [Plan], choices: [Choice], seat: Seat, hamsters: Int) -> Bool {
  plans.size == choices.size and every at, plan in plans {
    identical(plan.choice, choices[at]) and (plan.victim == seat or plan.victim < hamsters)
  }
}
