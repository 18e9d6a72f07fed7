// How a computer hamster chooses its move.
import ./cage { Seat }
import ./cast { Character, cast }
import ./cheeks { Cheeks, Side, comfortable_size }
import ./foods { Food, without }
import ./game { Move }
import ./gentle
import ./limits { most_morsels }
import ./manners { has_room, is_gentle, wastes_no_room }
import ./memory { Memory }
import ./odds { Spill, possible_spill }
import ./outlook
import ./sight { Sight }
import ./unloading { best_score, every_morsel_adds }

// Rough odds of getting a food later on: for any food, and for each of it in sight, up to two.
const odds_unseen = 0.1
const odds_in_sight = 0.25

// Roughly what a later pick would score, if a grab didn't take up its room.
const worth_of_room = 1.5

pub type Skill = sharp | gentle

// `thwarted` is the rival for whose sake the hamster passed over the move that it liked best.
pub data Decision { move: Move, thwarted: Seat? = none }

// What a tuck is worth to the hamster itself, in points. The margin is how much better it is than
// going without, and the prospect counts the picks to come as well.
data Choice { food: Food, side: Side, is_risky: Bool, margin: F64, prospect: F64 }

// The harm is the points that the victim loses by this choice.
data Plan { choice: Choice, victim: Seat, harm: F64 }

// It isn't given the game, and can't reach outside, so it knows only what it sees and remembers.
pub fn decide(sight: Sight, memory: Memory, skill: Skill = :sharp) -> Decision uses nothing {
  require sight.seat < memory.cheeks.size <= cast.size
  proved require every cheeks in memory.cheeks { cheeks.size() <= most_morsels }
  claim sight.invites(result.move)
  claim if result.thwarted is some(rival) { rival < memory.cheeks.size }
  claim if skill == :gentle { is_gentle(result, sight, memory.cheeks[sight.seat]) }
  claim if skill == :sharp {
    wastes_no_room(result.move, sight, memory.cheeks[sight.seat])
  }

  claim never panics except ["deep recursion"]
  claim terminates

  match sight.task {
    :pick(_) | :grab(_) => match skill {
      :sharp => choose(sight, memory.cheeks, cast[sight.seat])
      :gentle => Decision { move: gentle.choose(sight, memory.cheeks[sight.seat]) }
    }
    :unload => Decision { move: :unload_best }
  }
}

fn choose(sight: Sight, remembered: [Cheeks], character: Character) -> Decision {
  proved require sight.seat < remembered.size
  proved require every cheeks in remembered { cheeks.size() <= most_morsels }
  claim never panics except ["deep recursion"]
  claim sight.task is :unload or sight.invites(result.move)
  claim if result.thwarted is some(rival) { rival < remembered.size }
  claim sight.task is :unload or wastes_no_room(result.move, sight, remembered[sight.seat])

  spite = character.spite
  choices = own_choices(sight, remembered[sight.seat], character.caution)

  // This is what it would take if it didn't care about blocking, or none if it would go without.
  favorite = choices.filter(choice => choice.is_wanted()).max_by(choice => choice.prospect)

  plans = plan_blocks(choices, favorite, sight, remembered, spite)
  best = plans.filter(plan => plan.is_worthwhile(spite)).max_by(plan => plan.worth(spite))
    else return Decision { move: sight.going_without() }
  Decision {
    move: best.choice.move(),
    thwarted: if best.choice.is_sacrifice(favorite) { best.victim } else { none },
  }
}

fn Choice.move(self) -> Move { :tuck(@food, @side) }

fn Choice.is_wanted(self) -> Bool { is_more(@margin, 0.0) }

// True if the hamster likes this less than the move that it would make for its own sake.
fn Choice.is_sacrifice(self, favorite: Choice?) -> Bool {
  if favorite is some(liked) { is_more(liked.prospect, @prospect) } else { is_more(0.0, @margin) }
}

fn Plan.worth(self, spite: F64) -> F64 { @choice.prospect + spite * @harm }

// True if this is better than going without, counting what the victim loses.
fn Plan.is_worthwhile(self, spite: F64) -> Bool {
  @choice.is_wanted() or is_more(@choice.margin + spite * @harm, 0.0)
}

// False if going without would beat this, or the favorite would even with no harm to its credit.
fn Plan.could_win(self, favorite: Choice?, spite: F64) -> Bool {
  @is_worthwhile(spite) and not (favorite is some(liked) and is_more(liked.prospect, @worth(spite)))
}

// Estimates that are really equal can differ in their last digits, from the order of their sums.
fn is_more(points: F64, than: F64) -> Bool { points > than + 0.000_000_001 }

spec fn wants_any(choices: [Choice]) -> Bool {
  any choice in choices { choice.is_wanted() }
}

// True if the hamster could take a morsel with no risk, and has no room to save.
spec fn is_free(sight: Sight, mine: Cheeks) -> Bool {
  if sight.task is :grab(_) { sight.picks_left == 0 or not has_room(mine) } else { has_room(mine) }
}

// Weighs each way to take a morsel, with no thought for the rivals.
fn own_choices(sight: Sight, mine: Cheeks, caution: F64) -> List<Choice> {
  proved require mine.size() <= most_morsels
  claim never panics except ["deep recursion"]
  claim every choice in result { sight.offered().has(choice.food) }
  claim if is_free(sight, mine) and not sight.offered().is_empty() { wants_any(result) }

  threshold = if is_saving_room(sight, mine) { worth_of_room } else { 0.0 }
  var choices = List<Choice>()
  for at, food in Food.all {
    invariant if is_free(sight, mine) and any seen in Food.all[..at] { sight.offered().has(seen) } {
      wants_any(choices)
    }

    if not sight.offered().has(food) { continue }
    rest = without(sight.offered(), food)
    for tried, side in Side.all {
      invariant if is_free(sight, mine) and any done in Side.all[..tried] {
        sight.task is :grab(_) or mine.with_morsel(done, food).are_comfortable()
      } {
        wants_any(choices)
      }

      fuller = mine.with_morsel(side, food)
      proof every_morsel_adds(mine, fuller, side, food)
      gain = if sight.task is :grab(_) {
        sure_gain(mine, fuller)
      } else {
        expected_gain(mine, fuller, caution)
      }

      prospect = gain + promise(fuller, sight, rest)
      is_risky = sight.task is :pick(_) and fuller.strain() > 0
      choices.push(Choice { food, side, is_risky, margin: gain - threshold, prospect })
    }
  }

  choices
}

// True if a grab would take up room that a safe pick could have used.
fn is_saving_room(sight: Sight, mine: Cheeks) -> Bool {
  sight.task is :grab(_)
    and mine.size() + sight.picks_left > 2 * comfortable_size
    and sight.picks_left > 0
    and mine.has_safe_side()
}

// The points that a grab adds, since it rolls no die.
fn sure_gain(before: Cheeks, after: Cheeks) -> F64 {
  claim if best_score(after) > best_score(before) { result >= 1.0 }

  F64(best_score(after) - best_score(before))
}

// The points that a pick adds on average, given that it may end in a spill.
fn expected_gain(before: Cheeks, after: Cheeks, caution: F64) -> F64 {
  claim if best_score(after) > best_score(before) and after.strain() == 0 { result >= 1.0 }

  had = best_score(before)
  gain = F64(best_score(after) - had)
  Spill { risk, kept, .. } = possible_spill(after) else return gain
  (1.0 - risk) * gain - risk * caution * F64(had - best_score(kept))
}

// What a pick or a grab of this food is worth, to a hamster who could also go without.
fn appetite(cheeks: Cheeks, food: Food, is_grab: Bool = false) -> F64 {
  var best = 0.0
  for side in Side.all {
    fuller = cheeks.with_morsel(side, food)
    gain = if is_grab {
      sure_gain(cheeks, fuller) - worth_of_room
    } else {
      expected_gain(cheeks, fuller, 1.0)
    }

    best = max(best, gain)
  }

  best
}

// Estimates how well these cheeks are set up for the picks to come.
fn promise(cheeks: Cheeks, sight: Sight, rest: [Food]) -> F64 {
  if sight.picks_left == 0 { return 0.0 }

  // What's left on offer counts only between the hamster's two picks at a dish, and not at a grab.
  picks_again = sight.task is :pick(_) and sight.pickers.has(sight.seat)
  in_sight = if picks_again { rest + sight.next_dish } else { sight.next_dish }
  var total = 0.0
  for food in Food.all {
    seen = min(in_sight.count(morsel => morsel == food), 2)
    total += (odds_unseen + odds_in_sight * F64(seen)) * appetite(cheeks, food)
  }

  total
}

// Finds the rival who loses most by each choice, and how much that is.
fn plan_blocks(
  choices: [Choice],
  favorite: Choice?,
  sight: Sight,
  remembered: [Cheeks],
  spite: F64,
) -> List<Plan> {
  proved require sight.seat < remembered.size
  proved require every cheeks in remembered { cheeks.size() <= most_morsels }
  claim never panics except ["deep recursion"]
  claim are_plans_for(result, choices, sight.seat, remembered.size)

  var plans = choices.map(choice => Plan { choice, victim: sight.seat, harm: 0.0 })
  for rival, cheeks in remembered {
    invariant are_plans_for(plans, choices, sight.seat, remembered.size)

    if rival == sight.seat { continue }
    losses = rough_losses(sight, rival, cheeks)
    for at, choice in choices {
      invariant are_plans_for(plans, choices, sight.seat, remembered.size)

      // Looking ahead is slow, and can only lower the harm, so it's kept for blocks that could win.
      block = Plan { choice, victim: rival, harm: losses[Int(choice.food)] }
      if not is_more(block.harm, plans[at].harm) or not block.could_win(favorite, spite) {
        continue
      }

      harm = real_harm(block, favorite, sight, remembered)
      if is_more(harm, plans[at].harm) { plans[at] = Plan { ..block, harm } }
    }
  }

  plans
}

spec fn are_plans_for(plans: [Plan], choices: [Choice], seat: Seat, hamsters: Int) -> Bool {
  plans.size == choices.size and every at, plan in plans {
    identical(plan.choice, choices[at]) and (plan.victim == seat or plan.victim < hamsters)
  }
}

// Estimates, for each food, the points that this rival loses if a morsel of it is gone for good.
fn rough_losses(sight: Sight, rival: Seat, cheeks: Cheeks) -> List<F64> {
  grabs = sight.grabbers.count(seat => seat == rival)
  at_grab = losses_from(sight.spilled, cheeks, grabs, is_grab: true)
  at_picks = losses_from(sight.dish, cheeks, sight.picks_for(rival), is_grab: false)

  // A rival who could grab the morsel or pick it only loses it once.
  Food.all.map(food => max(at_grab[Int(food)], at_picks[Int(food)]))
}

fn losses_from(morsels: [Food], cheeks: Cheeks, turns: Size, is_grab: Bool) -> List<F64> {
  if turns == 0 { return List.filled(Food.all.size, 0.0) }

  appetites = Food.all.map(food => appetite(cheeks, food, is_grab))
  undisturbed = best_haul(appetites, morsels, turns)
  Food.all.map(food => undisturbed - best_haul(appetites, without(morsels, food), turns))
}

fn best_haul(appetites: [F64], morsels: [Food], turns: Size) -> F64 {
  morsels.map(food => appetites[Int(food)]).sorted_by(points => points).last_items(turns).sum()
}

// Checks a block's rough harm against what the victim could really do next. A risky pick counts for
// no more than it denies them. A sacrifice counts for nothing unless it leaves them worse off than
// both going without and the favorite would.
fn real_harm(block: Plan, favorite: Choice?, sight: Sight, remembered: [Cheeks]) -> F64 {
  proved require sight.seat < remembered.size and block.victim < remembered.size
  proved require every cheeks in remembered { cheeks.size() <= most_morsels }
  claim never panics except ["deep recursion"]

  Plan { choice, victim, harm } = block
  is_sacrifice = choice.is_sacrifice(favorite)
  if not choice.is_risky and not is_sacrifice { return harm }

  left = outlook.after_move(sight, remembered, choice.move(), victim)
  denied = outlook.after_move(sight, remembered, sight.going_without(), victim) - left
  is_in_vain = not is_more(denied, 0.0)
    or (is_sacrifice
      and favorite is some(liked)
      and not is_more(outlook.after_move(sight, remembered, liked.move(), victim), left))
  if is_in_vain { 0.0 } else if choice.is_risky { min(harm, denied) } else { harm }
}
