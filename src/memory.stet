// What a computer hamster knows about everyone's cheeks, just from watching the game.
import ./account { is_seated, replayed, replays_part }
import ./cage { Cage }
import ./cheeks { Cheeks, Side }
import ./game { Event }

pub type Memory { pub readonly cheeks: List<Cheeks> }  // by seat

pub fn Memory.new(hamsters: Size) -> Memory { Memory { cheeks: List.filled(hamsters, Cheeks()) } }

pub spec fn Memory.matches(self, cage: Cage) -> Bool {
  @cheeks.size == cage.hamsters.size
    and every seat, cheeks in @cheeks { cheeks == cage.hamsters[seat].cheeks }
}

// True if these events could have happened to the cheeks as they're remembered.
spec fn Memory.can_follow(self, events: [Event]) -> Bool {
  every event in events { is_seated(event, @cheeks.size) } and every seat, cheeks in @cheeks {
    every side: Side { replayed(cheeks.on(side), seat, side, events) is not none }
  }
}

spec fn Memory.has_followed(self, before: Memory, events: [Event]) -> Bool {
  @cheeks.size == before.cheeks.size and every seat, cheeks in @cheeks {
    every side: Side {
      replayed(before.cheeks[seat].on(side), seat, side, events) == some(cheeks.on(side))
    }
  }
}

pub fn Memory.watch(edit self, events: [Event]) {
  proved require @can_follow(events)
  claim @has_followed(old self, events)
  claim never panics

  for at, event in events {
    invariant @has_followed(old self, events[..at])

    prove every seat, cheeks in old @cheeks {
      every side: Side {
        replayed(cheeks.on(side), seat, side, events[..at + 1]) is not none
      }
    } by {
      replays_part(cheeks.on(side), seat, side, events, at + 1)
    }

    @note(event)
  }
}

fn Memory.note(edit self, event: Event) {
  proved require @can_follow([event])
  claim @has_followed(old self, [event])
  claim never panics

  match event {
    :picked(seat, food, side) | :grabbed(seat, food, side) => @cheeks[seat].push(side, food)
    :spilled(seat, _, side) => _ = @cheeks[seat].pop(side)
    :unloaded(seat, sides) => forget(edit @cheeks[seat], sides)
    :rolled(_, _, _) | :went_home(_) | :trip_ended(_) => {}
  }
}

fn forget(edit cheeks: Cheeks, unloaded: [Side]) {
  proved require every side: Side { unloaded.count_of(side) <= cheeks.on(side).size }
  claim never panics
  claim cheeks.left.is_prefix_of((old cheeks).left)
    and cheeks.right.is_prefix_of((old cheeks).right)
  claim cheeks.left.size == (old cheeks).left.size - unloaded.count_of(:left)
  claim cheeks.right.size == (old cheeks).right.size - unloaded.count_of(:right)

  for at, side in unloaded {
    invariant cheeks.left.size == (old cheeks).left.size - unloaded[..at].count_of(:left)
    invariant cheeks.right.size == (old cheeks).right.size - unloaded[..at].count_of(:right)

    _ = cheeks.pop(side)
  }
}
