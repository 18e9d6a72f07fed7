// The best haul by brute force, for the plain models. It uses none of the game's code.

// Tries every order of unloading, after a run of `length` morsels of `running`. A morsel may be a
// food, or the name that was printed for one.
pub fn haul<T: Equal + Copy>(left: [T], right: [T], running: T? = none, length: Int = 0) -> Int {
  var most = 0
  for (cheek, other) in [(left, right), (right, left)] {
    food = cheek.last() else continue
    place = if running == food { length + 1 } else { 1 }
    most = max(most, place + haul(cheek[..cheek.size - 1], other, food, place))
  }

  most
}
