// Who wins a game.
import ./cage { Hamster, Seat }
import ./game { Game }

// Returns the seats with the most points.
pub fn leaders(game: Game) -> List<Seat> {
  claim every seat: Seat { result.has(seat) == is_unbeaten(game.cage.hamsters, seat) }

  // Somebody wins, and nobody is named twice.
  claim result.is_empty() == game.cage.hamsters.is_empty()
  claim every at in 1..result.size { result[at - 1] < result[at] }

  points = game.cage.hamsters.map(hamster => hamster.points())
  prove every seat, total in points { total == game.cage.hamsters[seat].total() }
  var seats = List<Seat>()
  for seat, total in points {
    invariant every other: Seat {
      seats.has(other) == (other < seat and is_unbeaten(game.cage.hamsters, other))
    }

    invariant seats.is_empty() == every other in points[..seat] { other != points.max() }

    if total == points.max() { seats.push(seat) }
  }

  seats
}

spec fn is_unbeaten(hamsters: [Hamster], seat: Seat) -> Bool {
  seat < hamsters.size and every rival in hamsters { rival.total() <= hamsters[seat].total() }
}
