// What a computer hamster knows about everyone's cheeks, just from watching the game.
import ./cheeks { Cheeks }
import ./game { Event }

pub type Memory { pub readonly cheeks: List<Cheeks> }  // by seat

pub fn Memory.new(hamsters: Size) -> Memory { Memory { cheeks: List.filled(hamsters, Cheeks()) } }

pub fn Memory.watch(edit self, event: Event) {
  match event {
    :picked(seat, food, side) | :grabbed(seat, food, side) => @cheeks[seat].push(side, food)
    :spilled(seat, _, side) => _ = @cheeks[seat].pop(side)
    :unloaded(seat, sides) => for side in sides { _ = @cheeks[seat].pop(side) }
    :rolled(_, _, _) | :went_home(_) | :trip_ended(_) => {}
  }
}
