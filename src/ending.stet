// Why every game ends. Each turn to come is weighed by the most moves that it can lead to, and
// Game.play proves that every move lowers the total. Timeline proves the same with undos.
//
// The weights all follow from the rules, so a change of rule needs a new one only if it lets a turn
// lead to more moves.
import ./game { Game }
import ./limits { most_hamsters, undos_per_trip }
import ./turn_order { Turn, dishes_per_trip, picks_per_dish }

// A tuck takes a move, and so may unloading that morsel.
const moves_per_tuck = 2

pub const moves_per_grab = moves_per_tuck

// A spill may give each rival a grab, and any pick may end in one.
pub const moves_per_spill = (most_hamsters - 1) * moves_per_grab
pub const moves_per_pick = moves_per_tuck + moves_per_spill

// A turn at the burrow counts once, besides its morsels.
pub const moves_per_unloading = 1

// One hamster's turns on one trip.
pub const moves_per_hamster =
  dishes_per_trip * picks_per_dish * moves_per_pick + moves_per_unloading

pub const most_moves_per_trip = most_hamsters * moves_per_hamster

// A step is a move or an undo. An undo is one itself, and gives back at most a trip's moves.
pub const steps_per_undo = 1 + most_moves_per_trip
pub const most_steps_per_trip = most_moves_per_trip + undos_per_trip * steps_per_undo

// The other claims use the names above, so this keeps a slip in them from loosening those unseen.
claim most_moves_per_trip == 388 and most_steps_per_trip == 1555

// No more moves than this can still be made, however everyone plays and however the die falls.
pub spec fn moves_left(game: Game) -> Int {
  claim result >= 0

  moves_for(game.turns) + game.cage.carried() + (game.trips - 1 - game.trip) * most_moves_per_trip
}

pub spec fn moves_for(turns: [Turn]) -> Int {
  claim result >= 0

  turns.sum(turn => match turn.task {
    :pick(_) => moves_per_pick
    :grab(_) => moves_per_grab
    :unload => moves_per_unloading
  })
}
