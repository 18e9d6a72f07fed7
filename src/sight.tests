import random
import ./cheeks { Side }
import ./game { HamsterCount }
import ./players { play_wildly }

// The first seat's turn at a dish that has only these morsels, all on offer. `waiting` has a seat
// for each later turn of the same kind.
pub fn offering(task: Task, morsels: [Food], waiting: [Seat] = [], picks_left: Size = 0) -> Sight {
  if task is :grab(_) {
    Sight { seat: 0, task, dish: morsels, spilled: morsels, grabbers: waiting, picks_left }
  } else {
    Sight { seat: 0, task, dish: morsels, pickers: waiting, picks_left }
  }
}

test "it sees this dish, the next one and the order of turns, as a player does" {
  expect look(Game(2, 1, seed: 1)) == Sight {
    seat: 0,
    task: :pick(0),
    dish: [:apple, :berry, :corn, :corn, :seed],
    pickers: [1, 0, 1],
    next_dish: [:apple, :corn, :pea, :pea, :pea],
    picks_left: 11,
  }
}

test "it's offered just the foods that the game lets it take" (hamsters: HamsterCount, seed: Int) {
  play_wildly(Game(hamsters, 1, seed), seed, (game, _) => {
    if game.turn() is none { return }

    sight = look(game)
    for food in Food.all {
      var tried = copy game
      if sight.offered().has(food) {
        expect tried.play(:tuck(food, :left)) succeeds
      } else {
        expect tried.play(:tuck(food, :left)) fails _
      }
    }
  })
}

// Nobody grabs, and only the last seat goes home, at once. So each turn that's foreseen comes.
test "the turns that it counts on are the ones that then come" (hamsters: HamsterCount, seed: Int) {
  var game = Game(hamsters, 1, seed), rng = random.stream(seed, 1), sights = List<Sight>()
  while game.turn() is some(turn) and turn.task is not :unload {
    sight = look(game)
    if hamsters > 2 and turn.seat == hamsters - 1 {
      _ = game.play(:go_home)
      sights.clear()
      continue
    }

    _ = game.play(
      if turn.task is :grab(_) { :pass } else { :tuck(sight.offered()[0], Side.all[rng.below(2)]) }
    )
    sights.push(sight)
  }

  for at, sight in sights {
    later = sights[at + 1..]
    expect sight.picks_left
      == later.count(next => next.seat == sight.seat and next.task is :pick(_))

    :pick(dish) | :grab(dish) = sight.task else panic("the turn is at a dish")
    picks = later.filter(next => next.task == :pick(dish))
    expect sight.pickers == picks.map(next => next.seat)
    if sight.task is :grab(_) {
      // A spill's grabs end at the next pick.
      end = later.find_where(next => next.task is :pick(_)) else later.size
      expect sight.grabbers == later[..end].map(next => next.seat)
      if picks.first() is some(next) { expect sight.dish == next.dish }
    } else {
      expect sight.spilled.is_empty() and sight.grabbers.is_empty()
    }
  }
}
