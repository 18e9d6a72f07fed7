// What the hamster whose turn it is can see. The computer is handed this, and never the game.
import ./cage { Seat }
import ./foods { Food, sorted, sorting_hides_order }
import ./game { Game, Move }
import ./turn_order { Task, Turn, dishes_per_trip }

// The morsels are sorted by food, since their order in a dish isn't on show. At the burrow, there's
// only the seat and the task.
pub data Sight {
  seat: Seat,
  task: Task,
  dish: List<Food> = [],      // all that's in the dish in play, including what's spilled
  pickers: List<Seat> = [],   // a seat for each later pick at that dish
  spilled: List<Food> = [],   // what may be grabbed, which is nothing at a pick
  grabbers: List<Seat> = [],  // a seat for each later grab at that spill
  next_dish: List<Food> = [],
  picks_left: Size = 0,  // this hamster's later picks on the whole trip
}

// Returns the morsels that may be taken on this turn.
pub fn Sight.offered(self) -> [Food] {
  if @task is :grab(_) { @spilled } else { @dish }
}

// Returns the move that takes nothing, at a pick or a grab.
pub fn Sight.going_without(self) -> Move {
  if @task is :grab(_) { :pass } else { :go_home }
}

// Counts a hamster's later picks at this dish.
pub fn Sight.picks_for(self, seat: Seat) -> Size { @pickers.count(picker => picker == seat) }

// True if it's plain from the sight alone that this move can be made.
pub spec fn Sight.invites(self, move: Move) -> Bool {
  match move {
    :tuck(food, _) => @task is not :unload and @offered().has(food)
    :go_home => @task is :pick(_)
    :pass => @task is :grab(_)
    :unload_best => @task is :unload
    :unload(_) | :unload_food(_) => false
  }
}

pub fn look(game: Game) -> Sight {
  proved require game.turn() is not none
  claim never panics
  claim game.turn() == Turn { seat: result.seat, task: result.task }
  claim every move: Move {
    if result.invites(move) { game.allows(move) }
  }

  Turn { seat, task } = game.turn() else panic("the game isn't over")
  :pick(dish) | :grab(dish) = task else return Sight { seat, task }
  later = game.later_turns()
  Sight {
    seat,
    task,
    dish: sorted(game.cage.dishes[dish]),
    pickers: seats_with(later, :pick(dish)),
    spilled: if task is :grab(_) { sorted(game.spilled) } else { [] },
    grabbers: seats_with(later, :grab(dish)),
    next_dish: sorted(game.dish_after(dish) else []),
    picks_left: later.count(other => other.seat == seat and other.task is :pick(_)),
  }
}

fn seats_with(turns: [Turn], task: Task) -> List<Seat> {
  turns.filter(turn => turn.task == task).map(turn => turn.seat)
}

// True if a player couldn't tell these games apart without remembering what's in the cheeks. They
// may have other dice, other dishes to come, and the morsels of a dish in another order.
pub spec fn look_alike(one: Game, other: Game) -> Bool {
  turn = one.turn() else return false
  one.turns == other.turns
    and one.gone_home == other.gone_home
    and is_permutation(one.spilled, other.spilled)
    and one.cage.hamsters.size == other.cage.hamsters.size
    and every seat, hamster in one.cage.hamsters {
      hamster.cheeks.size() == other.cage.hamsters[seat].cheeks.size()
    }
    and match turn.task {
      :pick(dish) | :grab(dish) => serve_alike(one, other, dish)
        and ((dish + 1) % dishes_per_trip == 0 or serve_alike(one, other, dish + 1))
      :unload => true
    }
}

spec fn serve_alike(one: Game, other: Game, dish: Int) -> Bool {
  one.cage.dishes.get(dish) is some(these)
    and other.cage.dishes.get(dish) is some(those)
    and is_permutation(these, those)
}

pub proof fn nothing_hidden_is_seen(one: Game, other: Game) {
  require look_alike(one, other)
  claim look(one) == look(other)

  filter_same(one.turns[1..], turn => not one.is_idle(turn), turn => not other.is_idle(turn))

  if one.turns[0].task is :pick(dish) | :grab(dish) {
    sorting_hides_order(one.cage.dishes[dish], other.cage.dishes[dish])
    sorting_hides_order(one.dish_after(dish) else [], other.dish_after(dish) else [])
  }
}
