// How a computer hamster chooses its move.
import ./cage { Seat }
import ./cast { Character, cast }
import ./cheeks { Cheeks, Side, comfortable_size, is_comfortable }
import ./foods { Food, without }
import ./game { Move, Task, die_faces, spilling_rolls }
import ./gentle
import ./limits { most_morsels }
import ./memory { Memory }
import ./sight { Sight }
import ./unloading { best_score }

// Rough odds of getting a food later on: for any food, and for each of it in sight, up to two.
const odds_unseen = 0.1
const odds_in_sight = 0.25

// Roughly what a later pick would score, if a grab didn't take up its room.
const worth_of_room = 1.5

pub type Skill = sharp | gentle

// `thwarted` is the rival for whose sake the hamster passed over the move that it liked best.
pub data Decision { move: Move, thwarted: Seat? = none }

// What a tuck is worth to the hamster itself, in points. The margin is how much better it is than
// going without, and the prospect counts the picks to come as well.
data Choice { food: Food, side: Side, margin: F64, prospect: F64 }

// The harm is the points that the victim loses by this choice.
data Plan { choice: Choice, victim: Seat, harm: F64 }

// A gentle hamster never gloats, and its move depends on no cheeks but its own.
spec fn is_gentle(decision: Decision, sight: Sight, mine: Cheeks) -> Bool {
  decision.thwarted is none
    and if sight.task is :unload {
      decision.move == :unload_best
    } else if gentle.best_tuck(mine, sight.offered) is some(best) {
      decision.move == :tuck(best.food, best.side)
    } else {
      decision.move is :go_home | :pass
    }
}

spec fn has_room(cheeks: Cheeks) -> Bool {
  is_comfortable(cheeks.left.size + 1, cheeks.right.size)
    or is_comfortable(cheeks.left.size, cheeks.right.size + 1)
}

// A hamster passes only to save room for a safe pick, and doesn't go home while it could make one.
spec fn wastes_no_room(move: Move, sight: Sight, mine: Cheeks) -> Bool {
  sight.offered.is_empty() or match move {
    :pass => sight.picks_left > 0 and has_room(mine)
    :go_home => not has_room(mine)
    else => true
  }
}

// It isn't given the game, and can't reach outside, so it knows only what it sees and remembers.
pub fn decide(sight: Sight, memory: Memory, skill: Skill = :sharp) -> Decision uses nothing {
  require sight.seat < memory.cheeks.size <= cast.size
  proved require every cheeks in memory.cheeks { cheeks.size() <= most_morsels }
  claim sight.invites(result.move)
  claim if result.thwarted is some(rival) { rival < memory.cheeks.size }
  claim if skill == :gentle { is_gentle(result, sight, memory.cheeks[sight.seat]) }
  claim if skill == :sharp {
    wastes_no_room(result.move, sight, memory.cheeks[sight.seat])
  }

  claim never panics except ["deep recursion"]
  claim terminates

  match sight.task {
    :pick(_) | :grab(_) => match skill {
      :sharp => choose(sight, memory.cheeks, cast[sight.seat])
      :gentle => choose_gently(sight, memory.cheeks[sight.seat])
    }
    :unload => Decision { move: :unload_best }
  }
}

fn go_without(task: Task) -> Decision {
  Decision { move: if task is :grab(_) { :pass } else { :go_home } }
}

fn choose_gently(sight: Sight, mine: Cheeks) -> Decision {
  best = gentle.best_tuck(mine, sight.offered) else return go_without(sight.task)
  Decision { move: :tuck(best.food, best.side) }
}

fn choose(sight: Sight, remembered: [Cheeks], character: Character) -> Decision {
  choices = own_choices(sight, remembered[sight.seat], character.caution)

  // This is what it would take if it didn't care about blocking, or none if it would go without.
  favorite = choices.filter(choice => choice.is_wanted()).max_by(choice => choice.prospect)

  var plans = List<Plan>()
  for choice in choices {
    (victim, harm) = worst_harm(sight, without(sight.offered, choice.food), remembered)
    if is_more(choice.margin + character.spite * harm, 0.0) {
      plans.push(Plan { choice, victim, harm })
    }
  }

  best = plans.max_by(plan => plan.choice.prospect + character.spite * plan.harm)
    else return go_without(sight.task)
  Decision {
    move: :tuck(best.choice.food, best.choice.side),
    thwarted: if best.choice.is_sacrifice(favorite) { best.victim } else { none },
  }
}

fn Choice.is_wanted(self) -> Bool { is_more(@margin, 0.0) }

// True if the hamster likes this less than the move that it would make for its own sake.
fn Choice.is_sacrifice(self, favorite: Choice?) -> Bool {
  if favorite is some(liked) { is_more(liked.prospect, @prospect) } else { is_more(0.0, @margin) }
}

// Estimates that are really equal can differ in their last digits, from the order of their sums.
fn is_more(points: F64, than: F64) -> Bool { points > than + 0.000_000_001 }

// Weighs each way to take a morsel, with no thought for the rivals.
fn own_choices(sight: Sight, mine: Cheeks, caution: F64) -> List<Choice> {
  claim every choice in result { sight.offered.has(choice.food) }

  threshold = if is_saving_room(sight, mine) { worth_of_room } else { 0.0 }
  var choices = List<Choice>()
  for food in Food.all {
    if not sight.offered.has(food) { continue }
    rest = without(sight.offered, food)
    for side in Side.all {
      fuller = mine.with_morsel(side, food)
      gain = if sight.task is :grab(_) {
        sure_gain(mine, fuller)
      } else {
        expected_gain(mine, fuller, caution)
      }

      prospect = gain + promise(fuller, sight, rest)
      choices.push(Choice { food, side, margin: gain - threshold, prospect })
    }
  }

  choices
}

// True if a grab would take up room that a safe pick could have used.
fn is_saving_room(sight: Sight, mine: Cheeks) -> Bool {
  sight.task is :grab(_)
    and mine.size() + sight.picks_left > 2 * comfortable_size
    and sight.picks_left > 0
    and mine.has_safe_side()
}

// The points that a grab adds, since it rolls no die.
fn sure_gain(before: Cheeks, after: Cheeks) -> F64 { F64(best_score(after) - best_score(before)) }

// The points that a pick adds on average, given that it may end in a spill.
fn expected_gain(before: Cheeks, after: Cheeks, caution: F64) -> F64 {
  had = best_score(before)
  gain = F64(best_score(after) - had)
  if after.strain() == 0 { return gain }

  var eased = copy after
  while eased.strain() > 0 {
    decreases eased.size()

    _ = eased.pop(eased.fuller_side())
  }

  risk = F64(spilling_rolls(after)) / F64(die_faces)
  (1.0 - risk) * gain - risk * caution * F64(had - best_score(eased))
}

// What a pick or a grab of this food is worth, to a hamster who could also go without.
fn appetite(cheeks: Cheeks, food: Food, is_grab: Bool = false) -> F64 {
  var best = 0.0
  for side in Side.all {
    fuller = cheeks.with_morsel(side, food)
    gain = if is_grab {
      sure_gain(cheeks, fuller) - worth_of_room
    } else {
      expected_gain(cheeks, fuller, 1.0)
    }

    best = max(best, gain)
  }

  best
}

// Estimates how well these cheeks are set up for the picks to come.
fn promise(cheeks: Cheeks, sight: Sight, rest: [Food]) -> F64 {
  if sight.picks_left == 0 { return 0.0 }

  in_sight = if sight.waiting.has(sight.seat) { rest + sight.next_dish } else { sight.next_dish }
  var total = 0.0
  for food in Food.all {
    seen = min(in_sight.count(morsel => morsel == food), 2)
    total += (odds_unseen + odds_in_sight * F64(seen)) * appetite(cheeks, food)
  }

  total
}

// Finds the rival who loses most if only `rest` is left for them, and how much that is.
fn worst_harm(sight: Sight, rest: [Food], remembered: [Cheeks]) -> (Seat, F64) {
  var victim = sight.seat, worst = 0.0
  for rival, cheeks in remembered {
    turns = sight.waiting.count(seat => seat == rival)
    if rival == sight.seat or turns == 0 { continue }
    harm = best_haul(cheeks, sight.offered, sight.task, turns)
      - best_haul(cheeks, rest, sight.task, turns)
    if is_more(harm, worst) { (victim, worst) = (rival, harm) }
  }

  (victim, worst)
}

fn best_haul(cheeks: Cheeks, morsels: [Food], task: Task, turns: Size) -> F64 {
  appetites = morsels.map(food => appetite(cheeks, food, is_grab: task is :grab(_)))
  appetites.sorted_by(points => points).last_items(turns).sum()
}
