// What it means for a move's events to be a true and full account of what went in and out of the
// cheeks. The game proves that it gives one, and the computer's memory that it follows one.
import ./cage { Cage, Seat }
import ./cheeks { Side }
import ./foods { Food }
import ./game { Event }

pub spec fn accounts_for(events: [Event], before: Cage, after: Cage) -> Bool {
  after.hamsters.size == before.hamsters.size
    and every event in events { is_seated(event, before.hamsters.size) }
    and every seat in 0..before.hamsters.size {
      every side: Side {
        replayed(before.cheek(seat, side), seat, side, events) == some(after.cheek(seat, side))
      }
    }
}

// True unless the event names a hamster who isn't in the game.
pub spec fn is_seated(event: Event, hamsters: Int) -> Bool {
  match event {
    :picked(seat, _, _) | :grabbed(seat, _, _) | :spilled(seat, _, _) => seat < hamsters
    :rolled(seat, _, _) | :went_home(seat) | :unloaded(seat, _) => seat < hamsters
    :trip_ended(_) => true
  }
}

// What one cheek holds after these events, or none if they couldn't have happened to it.
pub spec fn replayed(cheek: [Food], seat: Seat, side: Side, events: [Event]) -> [Food]? {
  last = events.last() else return cheek
  after_event(try replayed(cheek, seat, side, events[..events.size - 1]), seat, side, last)
}

spec fn after_event(cheek: [Food], seat: Seat, side: Side, event: Event) -> [Food]? {
  match event {
    :picked(who, food, into) | :grabbed(who, food, into) if who == seat and into == side =>
      cheek + [food]
    :spilled(who, food, from) if who == seat and from == side => if cheek.last() == food {
      cheek[..cheek.size - 1]
    } else {
      none
    }
    :unloaded(who, order) if who == seat => if order.count_of(side) <= cheek.size {
      cheek[..cheek.size - order.count_of(side)]
    } else {
      none
    }
    else => cheek
  }
}

pub proof fn accounts_join(
  first: [Event],
  second: [Event],
  before: Cage,
  between: Cage,
  after: Cage,
) {
  require accounts_for(first, before, between), accounts_for(second, between, after)
  claim accounts_for(first + second, before, after)
}

pub proof fn replays_part(cheek: [Food], seat: Seat, side: Side, events: [Event], done: Int) {
  require replayed(cheek, seat, side, events) is not none, 0 <= done <= events.size
  claim replayed(cheek, seat, side, events[..done]) is not none

  if done < events.size {
    replays_part(cheek, seat, side, events[..events.size - 1], done)
  }
}
