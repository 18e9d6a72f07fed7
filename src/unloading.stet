// Finds the order of unloading that scores the most.
//
// Always following the current run isn't enough, since a morsel may be worth more in a longer run
// later on. So the search tries both cheeks at every step, and remembers what it has worked out.
import ./cheeks { Cheeks, Side }
import ./foods { Food, Run, ends_with_run, last_run, streak, worth }

// The search recurses once for each morsel. This is more than a game has, and fits in the stack.
const most_searched = 1000

// The pile after a hamster has unloaded onto it in this order. An empty cheek yields nothing.
pub spec fn piled(pile: [Food], left: [Food], right: [Food], order: [Side]) -> [Food] {
  side = order.first() else return pile
  if side == :left and left.last() is some(food) {
    piled(pile + [food], left[..left.size - 1], right, order[1..])
  } else if side == :right and right.last() is some(food) {
    piled(pile + [food], left, right[..right.size - 1], order[1..])
  } else {
    piled(pile, left, right, order[1..])
  }
}

// The most points that two cheeks can add, after a run of `length` morsels of `running`.
spec fn most(left: [Food], right: [Food], running: Food?, length: Int) -> Int {
  claim result >= 0
  claim if 0 <= length <= most_searched - left.size - right.size {
    result <= (left.size + right.size) * most_searched
  }

  by_left = if left.last() is some(food) {
    place = if running == food { length + 1 } else { 1 }
    place + most(left[..left.size - 1], right, food, place)
  } else {
    0
  }

  by_right = if right.last() is some(food) {
    place = if running == food { length + 1 } else { 1 }
    place + most(left, right[..right.size - 1], food, place)
  } else {
    0
  }

  max(0, max(by_left, by_right))
}

proof fn no_order_beats_most(
  pile: [Food],
  left: [Food],
  right: [Food],
  order: [Side],
  running: Food?,
  length: Int,
) {
  require every food: Food {
    streak(pile, food) == if running == food { length } else { 0 }
  }

  claim worth(piled(pile, left, right, order)) <= worth(pile) + most(left, right, running, length)

  side = order.first() else return
  if side == :left and left.last() is some(food) {
    no_order_beats_most(
      pile + [food],
      left[..left.size - 1],
      right,
      order[1..],
      food,
      streak(pile, food) + 1,
    )
  } else if side == :right and right.last() is some(food) {
    no_order_beats_most(
      pile + [food],
      left,
      right[..right.size - 1],
      order[1..],
      food,
      streak(pile, food) + 1,
    )
  } else {
    no_order_beats_most(pile, left, right, order[1..], running, length)
  }
}

// A run that's going never lowers what the cheeks can add, and nor does a longer one.
proof fn a_run_only_helps(
  left: [Food],
  right: [Food],
  one: Food?,
  length: Int,
  other: Food?,
  longer: Int,
) {
  require 0 <= length <= longer, one is none or one == other
  claim most(left, right, one, length) <= most(left, right, other, longer)

  if left.last() is some(food) {
    a_run_only_helps(
      left[..left.size - 1],
      right,
      food,
      if one == food { length + 1 } else { 1 },
      food,
      if other == food { longer + 1 } else { 1 },
    )
  }

  if right.last() is some(food) {
    a_run_only_helps(
      left,
      right[..right.size - 1],
      food,
      if one == food { length + 1 } else { 1 },
      food,
      if other == food { longer + 1 } else { 1 },
    )
  }
}

// One more morsel is worth at least a point, since it could be unloaded first.
pub proof fn every_morsel_adds(cheeks: Cheeks, fuller: Cheeks, side: Side, food: Food) {
  require fuller.extends(cheeks, side, food)
  claim most(fuller.left, fuller.right, none, 0) > most(cheeks.left, cheeks.right, none, 0)

  a_run_only_helps(cheeks.left, cheeks.right, none, 0, food, 1)
}

// A point partway through unloading: how many morsels are still in each cheek, and the current run.
data Position { left: Size, right: Size, run: Run }

spec fn most_from(cheeks: Cheeks, at: Position) -> Int {
  most(
    cheeks.left.first_items(at.left),
    cheeks.right.first_items(at.right),
    at.run.food,
    at.run.length,
  )
}

spec fn are_right(known: Map<Position, Int>, cheeks: Cheeks) -> Bool {
  every at, points in known { points == most_from(cheeks, at) }
}

// Returns the most points that are still to be had from this position.
fn search(cheeks: Cheeks, at: Position, edit known: Map<Position, Int>) -> Int {
  require at.left <= cheeks.left.size, at.right <= cheeks.right.size
  require 0 <= at.run.length <= most_searched - at.left - at.right
  proved require are_right(known, cheeks)
  claim result == most_from(cheeks, at)
  claim are_right(known, cheeks)
  decreases at.left + at.right

  if known.get(at) is some(points) { return points }

  var best = 0
  if at.left > 0 {
    run = at.run.after(cheeks.left[at.left - 1])
    best =
      max(best, run.length + search(cheeks, Position { ..at, left: at.left - 1, run }, edit known))
  }

  if at.right > 0 {
    run = at.run.after(cheeks.right[at.right - 1])
    best = max(
      best,
      run.length + search(cheeks, Position { ..at, right: at.right - 1, run }, edit known),
    )
  }

  known[at] = best
  best
}

// Returns the most points that these cheeks can add to a pile that ends with this run.
pub fn best_score(cheeks: Cheeks, run: Run = Run {}) -> Int {
  require 0 <= run.length <= most_searched - cheeks.left.size - cheeks.right.size
  claim result == most(cheeks.left, cheeks.right, run.food, run.length)

  var known = Map<Position, Int>()
  search(cheeks, Position { left: cheeks.left.size, right: cheeks.right.size, run }, edit known)
}

// Returns the cheek to unload next, for the best score. If both are as good, that's the left.
pub fn best_side(cheeks: Cheeks, run: Run) -> Side {
  if cheeks.left.is_empty() { return :right }
  if cheeks.right.is_empty() { return :left }

  var rest = copy cheeks
  next = run.after(rest.pop(:left))
  if next.length + best_score(rest, next) == best_score(cheeks, run) { :left } else { :right }
}

// Empties both cheeks onto the pile, and returns the order that it took them in.
pub fn unload_best(edit cheeks: Cheeks, edit pile: List<Food>) -> List<Side> {
  claim cheeks.size() == 0 and pile.size == (old pile).size + (old cheeks).size()
  claim pile == piled(old pile, (old cheeks).left, (old cheeks).right, result)
  claim result.count_of(:left) == (old cheeks).left.size
  claim result.count_of(:right) == (old cheeks).right.size
  claim every order: [Side] {
    worth(piled(old pile, (old cheeks).left, (old cheeks).right, order)) <= worth(pile)
  }

  claim every food: Food {
    pile.count_of(food) == (old pile).count_of(food) + (old cheeks).count(food)
  }

  run = last_run(pile)
  prove every order: [Side] {
    worth(piled(pile, cheeks.left, cheeks.right, order))
      <= worth(pile) + most(cheeks.left, cheeks.right, run.food, run.length)
  } by {
    no_order_beats_most(pile, cheeks.left, cheeks.right, order, run.food, run.length)
  }

  unload_rest(edit cheeks, edit pile, run)
}

fn unload_rest(edit cheeks: Cheeks, edit pile: List<Food>, run: Run) -> List<Side> {
  require 0 <= run.length <= most_searched - cheeks.left.size - cheeks.right.size
  proved require ends_with_run(pile, run)
  claim cheeks.size() == 0 and pile.size == (old pile).size + (old cheeks).size()
  claim pile == piled(old pile, (old cheeks).left, (old cheeks).right, result)
  claim result.count_of(:left) == (old cheeks).left.size
  claim result.count_of(:right) == (old cheeks).right.size
  claim worth(pile)
    == worth(old pile) + most((old cheeks).left, (old cheeks).right, run.food, run.length)
  claim every food: Food {
    pile.count_of(food) == (old pile).count_of(food) + (old cheeks).count(food)
  }

  decreases cheeks.left.size + cheeks.right.size

  if cheeks.size() == 0 { return [] }

  side = best_side(cheeks, run)
  food = cheeks.pop(side)
  pile.push(food)
  [side] + unload_rest(edit cheeks, edit pile, run.after(food))
}
