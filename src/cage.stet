// Where every morsel is. Only this module can move one, and it knows nothing of whose turn it is.
import ./cheeks { Cheeks, Side }
import ./foods { Food, score, worth }
import ./limits { most_morsels, most_trips }
import ./unloading { piled }

// A hamster's position in the cage's list.
pub type Seat = Size

// A burrow has one pile for each trip, in the order that the morsels came out.
pub data Hamster { cheeks: Cheeks, burrow: List<List<Food>> }

// Each trip's pile is scored by itself, and food that's still in a cheek counts for nothing.
pub spec fn Hamster.total(self) -> Int { @burrow.sum(pile => worth(pile)) }

pub fn Hamster.points(self) -> Int {
  proved require @burrow.size <= most_trips and every pile in @burrow { pile.size <= most_morsels }
  claim result == @total()
  claim never panics

  @burrow.sum(pile => score(pile))
}

pub type Cage { pub readonly dishes: List<List<Food>>, pub readonly hamsters: List<Hamster> }
  // No morsel is ever lost, copied or changed into another food.
  claim every method {
    every food: Food { @count(food) == (old self).count(food) }
  }

  // This keeps scores from overflowing, and the search for the best order within the stack.
  claim size_of(@dishes) + @hamsters.sum(hamster => hamster.size()) <= most_morsels

pub spec fn Hamster.size(self) -> Int { @cheeks.left.size + @cheeks.right.size + size_of(@burrow) }

pub spec fn size_of(heaps: [List<Food>]) -> Int {
  claim result >= 0

  heaps.sum(heap => heap.size)
}

// Counts a food in all dishes, cheeks and burrows.
pub spec fn Cage.count(self, food: Food) -> Int {
  count_in(@dishes, food)
    + @hamsters.sum(hamster => hamster.cheeks.count(food) + count_in(hamster.burrow, food))
}

pub spec fn Cage.cheek(self, seat: Seat, side: Side) -> [Food] {
  hamster = @hamsters.get(seat) else return []
  if side == :left { hamster.cheeks.left } else { hamster.cheeks.right }
}

// Counts the morsels in all cheeks.
pub spec fn Cage.carried(self) -> Int {
  claim result >= 0

  @hamsters.sum(hamster => hamster.cheeks.left.size + hamster.cheeks.right.size)
}

pub spec fn count_in(heaps: [List<Food>], food: Food) -> Int {
  heaps.sum(heap => heap.count_of(food))
}

pub fn Cage.new(take dishes: List<List<Food>>, hamsters: Size, trips: Size) -> Cage {
  proved require size_of(dishes) <= most_morsels
  claim every food: Food { result.count(food) == count_in(old dishes, food) }

  hungry = Hamster { cheeks: Cheeks(), burrow: List.filled(trips, List<Food>()) }
  Cage { dishes, hamsters: List.filled(hamsters, hungry) }
}

// Moves a morsel to a cheek, from a dish that has to hold one of that food.
pub fn Cage.tuck(edit self, seat: Seat, side: Side, dish: Size, food: Food) {
  claim @carried() == (old self).carried() + 1
  claim @hamsters[seat].cheeks.extends((old self).hamsters[seat].cheeks, side, food)

  at = @dishes[dish].find(food) else panic("the dish has this food")
  @hamsters[seat].cheeks.push(side, @dishes[dish].remove(at))
}

// Moves a cheek's outermost morsel to a dish.
pub fn Cage.spill(edit self, seat: Seat, side: Side, dish: Size) -> Food {
  require seat < @hamsters.size

  // Cheeks that are neither lopsided nor overfull never spill.
  proved require not @hamsters[seat].cheeks.are_comfortable()
  claim (old self).hamsters[seat].cheeks.extends(@hamsters[seat].cheeks, side, result)
  claim @dishes[dish] == (old self).dishes[dish] + [result]

  food = @hamsters[seat].cheeks.pop(side)
  @dishes[dish].push(food)
  food
}

// Moves a cheek's outermost morsel to the hamster's own burrow.
pub fn Cage.unload(edit self, seat: Seat, side: Side, trip: Size) -> Food {
  claim (old self).hamsters[seat].cheeks.extends(@hamsters[seat].cheeks, side, result)
  claim @hamsters[seat].burrow[trip] == (old self).hamsters[seat].burrow[trip] + [result]

  edit hamster = @hamsters[seat]
  food = hamster.cheeks.pop(side)
  hamster.burrow[trip].push(food)
  food
}

// Unloads the left cheek and then the right, each for as long as this food is outermost. Returns
// the side that each morsel came from.
pub fn Cage.unload_food(edit self, seat: Seat, food: Food, trip: Size) -> List<Side> {
  require seat < @hamsters.size, trip < @hamsters[seat].burrow.size
  claim every side: Side {
    result.count_of(side) == (old self).cheek(seat, side).size - @cheek(seat, side).size
  }

  lefts = @unload_while(seat, :left, food, trip)
  rights = @unload_while(seat, :right, food, trip)
  List.filled(lefts, Side.left) + List.filled(rights, Side.right)
}

// Returns how many morsels it unloaded.
fn Cage.unload_while(edit self, seat: Seat, side: Side, food: Food, trip: Size) -> Size {
  require seat < @hamsters.size, trip < @hamsters[seat].burrow.size
  claim has_unloaded(old self, self, seat, side, food, trip, result)
  claim @cheek(seat, side).last() != food
  claim @carried() == (old self).carried() - result
  claim every kind: Food { @count(kind) == (old self).count(kind) }

  var morsels = 0
  while @hamsters[seat].cheeks.on(side).last() == food {
    decreases @carried()
    invariant has_unloaded(old self, self, seat, side, food, trip, morsels)
    invariant @carried() == (old self).carried() - morsels
    invariant every kind: Food { @count(kind) == (old self).count(kind) }

    _ = @unload(seat, side, trip)
    morsels += 1
  }

  morsels
}

// True if this many morsels of one food went from a cheek to the trip's pile, and nothing else
// moved.
spec fn has_unloaded(
  before: Cage,
  after: Cage,
  seat: Seat,
  side: Side,
  food: Food,
  trip: Size,
  morsels: Int,
) -> Bool {
  morsels >= 0
    and after.dishes == before.dishes
    and seat < before.hamsters.size == after.hamsters.size
    and every other, hamster in after.hamsters {
      other == seat or hamster == before.hamsters[other]
    }
    and trip < before.hamsters[seat].burrow.size == after.hamsters[seat].burrow.size
    and every other, pile in after.hamsters[seat].burrow {
      other == trip or pile == before.hamsters[seat].burrow[other]
    }
    and after.hamsters[seat].burrow[trip]
      == before.hamsters[seat].burrow[trip] + List.filled(morsels, food)
    and every other: Side {
      before.cheek(seat, other)
        == after.cheek(seat, other) + List.filled(if other == side { morsels } else { 0 }, food)
    }
}

// True if `after` has emptied its cheeks, and `before` had no way to score more on this trip.
pub spec fn unloaded_best(before: Hamster, after: Hamster, trip: Size) -> Bool {
  trip < before.burrow.size
    and trip < after.burrow.size
    and after.cheeks.left.size == 0
    and after.cheeks.right.size == 0
    and every order: [Side] {
      worth(piled(before.burrow[trip], before.cheeks.left, before.cheeks.right, order))
        <= worth(after.burrow[trip])
    }
}

// True if this trip's pile grew by all that the cheeks held, taken outermost first in this order.
pub spec fn unloaded_in_order(before: Hamster, after: Hamster, trip: Size, order: [Side]) -> Bool {
  trip < before.burrow.size
    and trip < after.burrow.size
    and order.count_of(:left) == before.cheeks.left.size
    and order.count_of(:right) == before.cheeks.right.size
    and after.burrow[trip]
      == piled(before.burrow[trip], before.cheeks.left, before.cheeks.right, order)
}

// Empties both cheeks into the burrow for the highest score, and returns the order that it used.
pub fn Cage.unload_best(edit self, seat: Seat, trip: Size) -> List<Side> {
  claim unloaded_best((old self).hamsters[seat], @hamsters[seat], trip)

  // It gets that score by taking outermost morsels, in the order that it reports.
  claim unloaded_in_order((old self).hamsters[seat], @hamsters[seat], trip, result)

  edit hamster = @hamsters[seat]
  unloading.unload_best(edit hamster.cheeks, edit hamster.burrow[trip])
}
