// How a sharp hamster chooses its morsel. It weighs what each tuck is worth to itself, adds its
// spite for what that costs a rival, and takes the best, if any beats going without.
import ./blocks { plan_blocks }
import ./cast { Character }
import ./cheeks { Cheeks }
import ./computer { Decision }
import ./limits { most_morsels }
import ./manners { wastes_no_room }
import ./sight { Sight }
import ./tucks { own_choices }

pub fn choose(sight: Sight, remembered: [Cheeks], character: Character) -> Decision {
  proved require sight.seat < remembered.size
  proved require every cheeks in remembered { cheeks.size() <= most_morsels }
  claim never panics except ["deep recursion"]
  claim sight.task is :unload or sight.invites(result.move)
  claim if result.thwarted is some(rival) { rival < remembered.size }
  claim sight.task is :unload or wastes_no_room(result.move, sight, remembered[sight.seat])

  spite = character.spite
  choices = own_choices(sight, remembered[sight.seat], character.caution)

  // This is what it would take if it didn't care about blocking, or none if it would go without.
  favorite = choices.filter(choice => choice.is_wanted()).max_by(choice => choice.prospect)

  plans = plan_blocks(choices, favorite, sight, remembered, spite)
  best = plans.filter(plan => plan.is_worthwhile(spite)).max_by(plan => plan.worth(spite))
    else return Decision { move: sight.going_without() }
  Decision {
    move: best.choice.move(),
    thwarted: if best.choice.is_sacrifice(favorite) { best.block?.victim } else { none },
  }
}
