import ./drawn { Mouthful }
import ./foods { score }

fn best_of_every_order(pile: List<Food>, left: [Food], right: [Food]) -> Int {
  var best = score(pile)
  if left.last() is some(food) {
    best = max(best, best_of_every_order(pile + [food], left[..left.size - 1], right))
  }

  if right.last() is some(food) {
    best = max(best, best_of_every_order(pile + [food], left, right[..right.size - 1]))
  }

  best
}

test "matches the best of every order" (start: Mouthful, left: Mouthful, right: Mouthful) {
  var cheeks = Cheeks(left, right), pile: List<Food> = copy start
  expect best_score(cheeks) == best_of_every_order([], left, right)
  _ = unload_best(edit cheeks, edit pile)
  expect score(pile) == best_of_every_order(start, left, right)
}

test "a matching morsel is held back for a longer run" {
  var cheeks = Cheeks([:corn], [:corn, :corn, :corn, :pea, :corn]), pile = List<Food>()
  expect unload_best(edit cheeks, edit pile) == [:right, :right, :left, :right, :right, :right]
  expect pile == [:corn, :pea, :corn, :corn, :corn, :corn]
}

test "empty cheeks score nothing" { expect best_score(Cheeks()) == 0 }

test "cheeks with far too many orders to try are still solved" {
  stack = List.filled(30, Food.seed)
  expect best_score(Cheeks(stack, stack)) == 60 * 61 / 2
}
