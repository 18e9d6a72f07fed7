import ./drawn { Helping, Mouthful }
import ./every_order { haul }
import ./sight { offering }

test "it takes the largest haul, even at a strain of 1" {
  // On the right, the pea would cut a corn off from the other two.
  cheeks = Cheeks([:seed, :nut, :seed, :apple], [:corn, :corn, :pea])
  expect best_tuck(cheeks, [:apple, :corn]) == Tuck { food: :corn, side: :left, haul: 11 }
}

test "ties go to the emptier cheek, then the left, then the first food in the alphabet" {
  expect best_tuck(Cheeks([:nut]), [:seed, :berry]) == Tuck { food: :berry, side: :right, haul: 2 }
  expect best_tuck(Cheeks(), [:seed, :berry]) == Tuck { food: :berry, side: :left, haul: 1 }
}

test "it takes nothing at a strain of 2, however much that would score" {
  expect best_tuck(Cheeks(List.filled(5, Food.corn), List.filled(4, Food.corn)), [:corn]) is none
}

test "a gentle hamster with no room goes home or passes" {
  full = Cheeks(List.filled(5, Food.corn), List.filled(4, Food.corn))
  expect choose(offering(:pick(0), [:corn]), full) == :go_home
  expect choose(offering(:grab(0), [:corn]), full) == :pass
}

// Follows the rule's words one at a time, with none of the game's helpers.
fn plain_choice(left: [Food], right: [Food], offered: [Food]) -> Tuck? {
  var tucks = List<Tuck>()
  for food in offered {
    for (side, lefts, rights) in [
      (Side.left, left + [food], copy right),
      (Side.right, copy left, right + [food]),
    ] {
      gap = lefts.size - rights.size
      if [lefts.size - 4, rights.size - 4, gap - 2, -gap - 2].sum(excess => max(excess, 0)) <= 1 {
        tucks.push(Tuck { food, side, haul: haul(lefts, rights) })
      }
    }
  }

  largest = try tucks.map(tuck => tuck.haul).max()
  tucks.retain(tuck => tuck.haul == largest)
  favored: Side = if right.size < left.size { :right } else { :left }
  if tucks.any(tuck => tuck.side == favored) { tucks.retain(tuck => tuck.side == favored) }
  tucks.min_by(tuck => "{tuck.food.name}")
}

test "it agrees with a plain reading of the rule" (
  left: Mouthful,
  right: Mouthful,
  offered: Helping,
) {
  expect best_tuck(Cheeks(left, right), offered) == plain_choice(left, right, offered)
}
