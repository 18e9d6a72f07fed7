// When a sharp hamster passes on a spill, to save its room for a pick.
import ./cast { cast }
import ./cheeks { Cheeks, Side }
import ./computer { decide }
import ./drawn { Helping, Mouthful, PicksLeft }
import ./game { Game, HamsterCount }
import ./players { play_out }
import ./sharp { choose }
import ./sight { look, offering }
import ./turn_order { Task }

const mabel = cast[1]

test "it grabs a morsel that it can use, and saves its room otherwise" {
  sight = offering(:grab(0), [:pea], picks_left: 10)
  expect choose(sight, [Cheeks([:pea])], mabel).move is :tuck(:pea, _)
  expect choose(sight, [Cheeks([:nut])], mabel).move == :pass
}

test "with no picks left, it grabs a free point however full its cheeks are" {
  mine = Cheeks([:pea, :berry, :seed, :seed, :apple], [:apple, :apple, :apple, :berry])
  sight = offering(:grab(5), [:nut, :nut], picks_left: 0)
  expect choose(sight, [mine], cast[each(0..4)]).move is :tuck(:nut, _)
}

test "it never turns down a morsel that can cost it nothing" (
  left: Mouthful,
  right: Mouthful,
  offered: Helping,
  picks_left: PicksLeft,
) {
  mine = Cheeks(left, right)
  task = each(Task.pick(0), Task.grab(0))
  has_safe_pick = Side.all.any(side => mine.with_morsel(side, :nut).strain() == 0)
  is_free = if task is :grab(_) {
    // No later pick that would have been safe goes short of room.
    picks_left == 0 or not has_safe_pick or mine.size() + 1 + picks_left <= 8
  } else {
    has_safe_pick
  }

  sight = offering(task, offered, picks_left: picks_left)
  if is_free {
    expect choose(sight, [mine], cast[each(0..4)]).move is :tuck(_, _)
  }
}

test "a sharp hamster that passes never goes home as its next move" (
  hamsters: HamsterCount,
  seed: Int,
) {
  var has_passed = List.filled(hamsters, false)
  _ = play_out(Game(hamsters, 2, seed), (game, memory) => {
    sight = look(game)
    move = decide(sight, memory).move
    expect not (has_passed[sight.seat] and move == :go_home)
    has_passed[sight.seat] = move == :pass
    move
  })
}
