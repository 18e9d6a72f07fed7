// What the tests draw at random, in the sizes that a game has.
import ./foods { Food }

// One cheek's morsels. That's enough to overfill it, and few enough to try every order of
// unloading.
pub type Mouthful = List<Food> where it.size <= 7

// The morsels of a dish or a spill.
pub type Helping = List<Food> where 1 <= it.size <= 9

pub type PicksLeft = Size where it < 12
