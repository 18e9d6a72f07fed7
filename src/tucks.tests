// What a sharp hamster picks for its own sake.
import ./cast { cast }
import ./sharp { choose }

const mabel = cast[1]

test "it adds to its own run" {
  sight = Sight { seat: 1, task: :pick(0), dish: [:apple, :corn, :pea] }
  expect choose(sight, [Cheeks(), Cheeks([:corn])], mabel).move is :tuck(:corn, _)
}

test "it keeps its cheeks level when that costs nothing" {
  sight = Sight { seat: 0, task: :pick(0), dish: [:corn] }
  expect choose(sight, [Cheeks([:corn, :corn])], mabel).move == :tuck(:corn, :right)
}

test "it takes a fine haul home rather than risk it for a scrap" {
  full = List.filled(5, Food.corn)
  expect choose(Sight { seat: 0, task: :pick(0), dish: [:pea] }, [Cheeks(full, full)], mabel).move
    == :go_home
}
