// The turns that make up a trip, and the order that they come in.
import ./cage { Seat }
import ./ending { moves_for, moves_per_hamster, moves_per_pick, moves_per_unloading }
import ./limits { most_trips }

pub const dishes_per_trip = 6
pub const picks_per_dish = 2  // for each hamster

// A dish is named by its position in the cage's list.
pub type Task = pick(dish: Size) | grab(dish: Size) | unload
pub data Turn { seat: Seat, task: Task }

// The first pick moves on by one seat with each dish, and each trip is opened by the next seat,
// since leading is worth more at some dishes than at others.
pub fn turns_of_trip(hamsters: Size, trip: Size) -> List<Turn> {
  proved require trip < most_trips
  claim are_in_order(result, hamsters, trip)
  claim result.size == hamsters * (dishes_per_trip * picks_per_dish + 1)
  claim every turn in result { turn.task is not :grab(_) }
  claim moves_for(result) <= hamsters * moves_per_hamster

  var turns = List<Turn>()
  for course in 0..dishes_per_trip {
    invariant turns.size == course * hamsters * picks_per_dish
    invariant every turn in turns {
      turn.seat < hamsters and turn.task is :pick(at) and is_served(at, trip)
    }

    dish = trip * dishes_per_trip + course
    for pick in 0..hamsters * picks_per_dish {
      turns.push(Turn { seat: (trip + course + pick) % hamsters, task: :pick(dish) })
    }
  }

  unloadings = List.filled_by(hamsters, seat => Turn { seat, task: :unload })
  prove moves_for(turns) == moves_per_pick * turns.size
  turns + unloadings
}

// After a spill, each rival has a turn to grab, in seat order from the spiller.
pub fn grabs_after_spill(hamsters: Size, spiller: Seat, dish: Size) -> List<Turn> {
  List.filled_by(hamsters - 1, at => Turn {
    seat: (spiller + 1 + at) % hamsters,
    task: :grab(dish),
  })
}

// Any grabs come first and share a dish, then picks, and last one unloading for each seat in turn.
pub spec fn are_in_order(turns: [Turn], hamsters: Int, trip: Int) -> Bool {
  first_unloading = turns.size - hamsters
  every at, turn in turns {
    0 <= turn.seat < hamsters and match turn.task {
      :grab(dish) => at < first_unloading
        and is_served(dish, trip)
        and (at == 0 or turns[at - 1].task == turn.task)
      :pick(dish) => at < first_unloading and is_served(dish, trip)
      :unload => turn.seat == at - first_unloading
    }
  }
}

pub spec fn is_served(dish: Int, trip: Int) -> Bool {
  trip * dishes_per_trip <= dish < (trip + 1) * dishes_per_trip
}
