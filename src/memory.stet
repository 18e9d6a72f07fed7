// What a computer hamster knows about everyone's cheeks, just from watching the game.
import ./account { after_event, replayed }
import ./cage { Cage }
import ./cheeks { Cheeks, Side }
import ./game { Event }

pub type Memory { pub readonly cheeks: List<Cheeks> }  // by seat

pub fn Memory.new(hamsters: Size) -> Memory { Memory { cheeks: List.filled(hamsters, Cheeks()) } }

pub spec fn Memory.matches(self, cage: Cage) -> Bool {
  @cheeks.size == cage.hamsters.size
    and every seat, cheeks in @cheeks { cheeks == cage.hamsters[seat].cheeks }
}

pub fn Memory.watch(edit self, events: [Event]) {
  claim @cheeks.size == (old @cheeks).size
  claim every seat, cheeks in @cheeks {
    every side: Side {
      if replayed((old @cheeks)[seat].on(side), seat, side, events) is some(held) {
        cheeks.on(side) == held
      }
    }
  }

  for at, event in events {
    invariant @cheeks.size == (old @cheeks).size
    invariant every seat, cheeks in @cheeks {
      every side: Side {
        if replayed((old @cheeks)[seat].on(side), seat, side, events[..at]) is some(held) {
          cheeks.on(side) == held
        }
      }
    }

    @note(event)
  }
}

fn Memory.note(edit self, event: Event) {
  claim @cheeks.size == (old @cheeks).size
  claim every seat, cheeks in @cheeks {
    every side: Side {
      if after_event((old @cheeks)[seat].on(side), seat, side, event) is some(held) {
        cheeks.on(side) == held
      }
    }
  }

  match event {
    :picked(seat, food, side) | :grabbed(seat, food, side) => @cheeks[seat].push(side, food)
    :spilled(seat, _, side) => _ = @cheeks[seat].pop(side)
    :unloaded(seat, sides) => forget(edit @cheeks[seat], sides)
    :rolled(_, _, _) | :went_home(_) | :trip_ended(_) => {}
  }
}

fn forget(edit cheeks: Cheeks, unloaded: [Side]) {
  claim cheeks.left.is_prefix_of((old cheeks).left)
    and cheeks.right.is_prefix_of((old cheeks).right)
  claim cheeks.left.size == (old cheeks).left.size - unloaded.count_of(:left)
  claim cheeks.right.size == (old cheeks).right.size - unloaded.count_of(:right)

  for at, side in unloaded {
    invariant cheeks.left.is_prefix_of((old cheeks).left)
      and cheeks.right.is_prefix_of((old cheeks).right)
    invariant cheeks.left.size == (old cheeks).left.size - unloaded[..at].count_of(:left)
    invariant cheeks.right.size == (old cheeks).right.size - unloaded[..at].count_of(:right)

    _ = cheeks.pop(side)
  }
}
