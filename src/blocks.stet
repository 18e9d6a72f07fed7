// What a sharp hamster's tuck costs a rival, by taking a morsel that they could have used.
//
// A block's harm starts as a quick estimate, from the rival's appetite for each food. If the tuck
// is risky or a sacrifice, the estimate is then checked by a slow look ahead (outlook.stet), which
// can only lower it. `checked_harm` says how.
import ./cage { Seat }
import ./cheeks { Cheeks }
import ./foods { Food, without }
import ./limits { most_morsels }
import ./outlook
import ./sight { Sight }
import ./tucks { Choice, appetite, is_more }

// The harm is the points that the victim loses.
pub data Block { victim: Seat, harm: F64 }

// A choice, and the most harmful block that it makes, if it makes any.
pub data Plan { choice: Choice, block: Block? = none }

fn Plan.harm(self) -> F64 { @block?.harm else 0.0 }

pub fn Plan.worth(self, spite: F64) -> F64 { @choice.prospect + spite * @harm() }

// True if this is better than going without, counting what the victim loses.
pub fn Plan.is_worthwhile(self, spite: F64) -> Bool {
  @choice.is_wanted() or is_more(@choice.margin + spite * @harm(), 0.0)
}

// False if going without would beat this, or the favorite would even with no harm to its credit.
fn Plan.could_win(self, favorite: Choice?, spite: F64) -> Bool {
  @is_worthwhile(spite) and not (favorite is some(liked) and is_more(liked.prospect, @worth(spite)))
}

// Makes a plan for each choice, with the rival who loses most by it.
pub fn plan_blocks(
  choices: [Choice],
  favorite: Choice?,
  sight: Sight,
  remembered: [Cheeks],
  spite: F64,
) -> List<Plan> {
  proved require sight.seat < remembered.size
  proved require every cheeks in remembered { cheeks.size() <= most_morsels }
  claim never panics except ["deep recursion"]
  claim are_plans_for(result, choices, remembered.size)

  var plans = choices.map(choice => Plan { choice })
  for victim, theirs in remembered {
    invariant are_plans_for(plans, choices, remembered.size)

    if victim == sight.seat { continue }
    harms = estimated_harms(sight, victim, theirs)
    for at, choice in choices {
      invariant are_plans_for(plans, choices, remembered.size)

      // Checking is slow, and can only lower the harm, so it's kept for blocks that could win.
      estimate = Block { victim, harm: harms[Int(choice.food)] }
      if not is_more(estimate.harm, plans[at].harm()) { continue }
      if not (Plan { choice, block: estimate }).could_win(favorite, spite) { continue }

      harm = checked_harm(choice, estimate, favorite, sight, remembered)
      if is_more(harm, plans[at].harm()) { plans[at].block = Block { victim, harm } }
    }
  }

  plans
}

// Returns how much of a block's estimated harm counts:
// - A safe tuck that's no sacrifice costs the hamster nothing, so all of the estimate counts.
// - Any other counts for nothing unless it leaves the victim worse off than going without would.
// - A sacrifice counts for nothing unless it also leaves them worse off than the favorite would.
// - A risky pick counts for no more than it denies them, since a spill may hand the morsel over.
fn checked_harm(
  choice: Choice,
  estimate: Block,
  favorite: Choice?,
  sight: Sight,
  remembered: [Cheeks],
) -> F64 {
  proved require sight.seat < remembered.size and estimate.victim < remembered.size
  proved require every cheeks in remembered { cheeks.size() <= most_morsels }
  claim never panics except ["deep recursion"]

  is_sacrifice = choice.is_sacrifice(favorite)
  if not choice.is_risky and not is_sacrifice { return estimate.harm }

  victim = estimate.victim
  blocked_haul = outlook.after_move(sight, remembered, choice.move(), victim)
  denied = outlook.after_move(sight, remembered, sight.going_without(), victim) - blocked_haul
  if not is_more(denied, 0.0) { return 0.0 }

  if is_sacrifice and favorite is some(liked) {
    haul_after_favorite = outlook.after_move(sight, remembered, liked.move(), victim)
    if not is_more(haul_after_favorite, blocked_haul) { return 0.0 }
  }

  if choice.is_risky { min(estimate.harm, denied) } else { estimate.harm }
}

// Estimates, for each food, the points that this rival loses if a morsel of it is gone for good.
fn estimated_harms(sight: Sight, rival: Seat, theirs: Cheeks) -> List<F64> {
  grabs = sight.grabbers.count(seat => seat == rival)
  at_grab = appetites_lost(sight.spilled, theirs, grabs, is_grab: true)
  at_picks = appetites_lost(sight.dish, theirs, sight.picks_for(rival), is_grab: false)

  // A rival who could grab the morsel or pick it only loses it once.
  Food.all.map(food => max(at_grab[Int(food)], at_picks[Int(food)]))
}

// Returns, for each food, how much less these turns could satisfy with one morsel of it gone.
fn appetites_lost(morsels: [Food], cheeks: Cheeks, turns: Size, is_grab: Bool) -> List<F64> {
  if turns == 0 { return List.filled(Food.all.size, 0.0) }

  appetites = Food.all.map(food => appetite(cheeks, food, is_grab))
  undisturbed = sum_of_top_appetites(appetites, morsels, turns)
  Food.all.map(food => undisturbed - sum_of_top_appetites(appetites, without(morsels, food), turns))
}

// Adds up the appetites for the most wanted of these morsels, one for each turn.
fn sum_of_top_appetites(appetites: [F64], morsels: [Food], turns: Size) -> F64 {
  morsels.map(food => appetites[Int(food)]).sorted_by(points => points).last_items(turns).sum()
}

spec fn are_plans_for(plans: [Plan], choices: [Choice], hamsters: Int) -> Bool {
  plans.size == choices.size and every at, plan in plans {
    identical(plan.choice, choices[at])
      and (if plan.block is some(block) { block.victim < hamsters } else { true })
  }
}
