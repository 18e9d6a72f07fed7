// What a move may do to the cage. These definitions are for the game's claims, and say
// nothing of how a move is carried out.
import ./cage { Cage, Hamster, Seat }
import ./cheeks { Cheeks, Side }
import ./foods { Food }
import ./game { Move }
import ./turn_order { Task, Turn }

pub spec fn is_fair(before: Cage, after: Cage, turn: Turn, move: Move, trip: Size) -> Bool {
  turn.seat < before.hamsters.size
    and leaves_the_rest(before, after, turn)
    and is_outcome(before.hamsters[turn.seat], after.hamsters[turn.seat], turn.task, move, trip)
}

// A move touches no hamster but its maker, and no dish but the one in play.
spec fn leaves_the_rest(before: Cage, after: Cage, turn: Turn) -> Bool {
  after.hamsters.size == before.hamsters.size
    and after.dishes.size == before.dishes.size
    and every seat, hamster in after.hamsters {
      seat == turn.seat or hamster == before.hamsters[seat]
    }
    and every dish, morsels in after.dishes {
      turn.task == :pick(dish) or turn.task == :grab(dish) or morsels == before.dishes[dish]
    }
}

// Morsels have only left this hamster's cheeks, from the outside, for this dish.
pub spec fn only_spills(before: Cage, after: Cage, seat: Seat, dish: Size) -> Bool {
  seat < before.hamsters.size
    and leaves_the_rest(before, after, Turn { seat, task: :pick(dish) })
    and after.hamsters[seat].burrow == before.hamsters[seat].burrow
    and after.hamsters[seat].cheeks.left.is_prefix_of(before.hamsters[seat].cheeks.left)
    and after.hamsters[seat].cheeks.right.is_prefix_of(before.hamsters[seat].cheeks.right)
    and every food: Food { after.count(food) == before.count(food) }
}

// Every cheek holds as much as it did of each food but this one.
pub spec fn keeps_all_but(before: Cage, after: Cage, named: Food) -> Bool {
  every seat in 0..before.hamsters.size {
    every side: Side {
      every food: Food {
        food == named
          or after.cheek(seat, side).count_of(food) == before.cheek(seat, side).count_of(food)
      }
    }
  }
}

// What a move does to the hamster who makes it.
spec fn is_outcome(before: Hamster, after: Hamster, task: Task, move: Move, trip: Size) -> Bool {
  match move {
    :go_home | :pass => after == before
    :tuck(food, side) =>
      after.burrow == before.burrow and is_tucked(before.cheeks, after.cheeks, task, side, food)
    :unload(side) => before.cheeks.on(side).last() is some(food)
      and before.cheeks.extends(after.cheeks, side, food)
      and changes_one_pile(before, after, trip)
      and after.burrow[trip] == before.burrow[trip] + [food]
    :unload_food(food) => changes_one_pile(before, after, trip)
      and gives_up(before.cheeks.left, after.cheeks.left, food)
      and gives_up(before.cheeks.right, after.cheeks.right, food)
      and after.burrow[trip]
        == before.burrow[trip] + List.filled(before.cheeks.size() - after.cheeks.size(), food)
    :unload_best => after.cheeks.size() == 0 and changes_one_pile(before, after, trip)
  }
}

// The morsel goes in outermost. Only a pick that leaves a strain can then spill, and what's kept of
// each cheek is its innermost morsels, in their order.
spec fn is_tucked(before: Cheeks, after: Cheeks, task: Task, side: Side, food: Food) -> Bool {
  left = if side == :left { before.left + [food] } else { before.left }
  right = if side == :right { before.right + [food] } else { before.right }
  may_spill = task is :pick(_) and not cheeks.is_comfortable(left.size, right.size)
  (after.left == left and after.right == right)
    or (may_spill
      and after.left.is_prefix_of(left)
      and after.right.is_prefix_of(right)
      and after.are_comfortable())
}

// A cheek loses only this food, from the outside, until it's empty or another food is in the way.
spec fn gives_up(before: [Food], after: [Food], food: Food) -> Bool {
  after.is_prefix_of(before)
    and every at in after.size..before.size { before[at] == food }
    and after.last() != food
}

spec fn changes_one_pile(before: Hamster, after: Hamster, trip: Size) -> Bool {
  trip < before.burrow.size
    and after.burrow.size == before.burrow.size
    and every other, pile in after.burrow { other == trip or pile == before.burrow[other] }
}
