import ./wild { wild_move }

// A game in which every dish has plenty of corn and peas, and nothing else.
fn simple_game(hamsters: HamsterCount = 2, trips: TripCount = 1, seed: Int = 1) -> Game {
  dish = List.filled(8, Food.corn) + List.filled(8, Food.pea)
  dishes = List.filled(trips * dishes_per_trip, dish)
  Game { ..Game(hamsters, trips, seed), cage: Cage(dishes, hamsters, trips) }
}

fn Game.play_all(edit self, moves: [Move]) {
  for move in moves { _ = @play(move) }
}

test "each trip serves the same amount of every food" (hamsters: HamsterCount, seed: Int) {
  dishes = Game(hamsters, 2, seed).cage.dishes
  expect dishes.size == 12 and dishes.all(dish => dish.size == 2 * hamsters + 1)
  for trip in dishes.chunks(6) {
    for food in Food.all {
      expect trip.sum(dish => dish.count(morsel => morsel == food)) == 2 * hamsters + 1
    }
  }
}

test "everyone picks twice from a dish, and the first pick moves on" {
  turns = simple_game(3).turns
  expect turns[..12].map(turn => turn.seat) == [0, 1, 2, 0, 1, 2, 1, 2, 0, 1, 2, 0]
  expect turns[5].task == :pick(0) and turns[6].task == :pick(1)
}

test "each hamster gets to open a trip" {
  hamsters = each(2..5)
  for trip in 0..hamsters { expect turns_of_trip(hamsters, trip)[0].seat == trip }
}

test "a hamster who has gone home picks no more until the next trip" {
  var game = simple_game(trips: 2)
  game.play_all([:go_home, :tuck(:corn, :left), :tuck(:corn, :right), :tuck(:pea, :left), :go_home])
  expect game.cage.hamsters[1].cheeks == Cheeks([:corn, :pea], [:corn])
  expect game.play(:unload_best) == [:unloaded(1, [:left, :left, :right]), :trip_ended(0)]
  expect game.turn() == Turn { seat: 1, task: :pick(6) }
  expect game.leaders() == [1]
}

test "automatic unloading carries on a run that was started by hand" {
  var game = simple_game()
  game.play_all([:go_home, :tuck(:pea, :left), :tuck(:corn, :right), :tuck(:corn, :right)])
  game.play_all([:go_home, :unload(:right), :unload_best])
  expect game.cage.hamsters[1].burrow == [[:corn, :corn, :pea]]
  expect game.turn() is none
}

test "moves against the rules are refused" {
  var game = simple_game()
  expect game.play(:tuck(:nut, :left)) fails :not_offered(:nut)
  expect game.play(:unload_best) fails :not_now(:pick(0))
  game.play_all([:tuck(:pea, :left), :go_home, :go_home])
  expect game.play(:unload(:right)) fails :empty_cheek(:right)
  expect game.play(:tuck(:pea, :left)) fails :not_now(:unload)
  game.play_all([:unload(:left)])
  expect game.play(:go_home) fails :game_over
}

test "a tie has several leaders" {
  var game = simple_game()
  game.play_all([:go_home, :go_home])
  expect game.turn() is none
  expect game.leaders() == [0, 1]
}

fn Game.load_die(edit self, roll: Int) {
  loop {
    var peek = copy @die
    if peek.between(1, 6) == roll { return }
    @die = peek
  }
}

// Seat 0 is about to pick, with three morsels in its left cheek and none in its right.
fn lopsided_game() -> Game {
  var game = simple_game(4)
  for food in [Food.corn, :corn, :pea] { game.cage.tuck(0, :left, 0, food) }
  game
}

test "a roll that's no more than the strain spills from the outside in" {
  var game = lopsided_game()
  roll = each(1..7)
  game.load_die(roll)
  events = game.play(:tuck(:corn, :left))
  expect events[..2] == [:picked(0, :corn, :left), :rolled(0, roll, 2)]
  if roll <= 2 {
    expect events[2..] == [:spilled(0, :corn, :left), :spilled(0, :pea, :left)]
    expect game.cage.hamsters[0].cheeks == Cheeks([:corn, :corn])
  } else {
    expect events.size == 2 and game.turn() == Turn { seat: 1, task: :pick(0) }
  }
}

test "rivals grab in turn until the spill is gone, and it costs them no pick" {
  var game = lopsided_game()
  game.load_die(1)
  game.play_all([:tuck(:corn, :left)])
  expect game.play(:tuck(:pea, :right)) == [:grabbed(1, :pea, :right)]
  expect game.play(:tuck(:pea, :right)) fails :not_offered(:pea)
  expect game.play(:tuck(:corn, :left)) == [:grabbed(2, :corn, :left)]
  expect game.turn() == Turn { seat: 1, task: :pick(0) }
}

test "nobody grabs from home, and what isn't grabbed stays in the dish" {
  var game = lopsided_game()
  game.gone_home.push(1)
  game.load_die(1)
  game.play_all([:tuck(:corn, :left)])
  expect game.turn() == Turn { seat: 2, task: :grab(0) }
  game.play_all([:pass, :pass])
  expect game.turn() == Turn { seat: 2, task: :pick(0) }
  expect game.cage.dishes[0].size == 14
}

test "a game of wild moves ends, with every morsel in a dish or a burrow" (
  hamsters: HamsterCount,
  seed: Int,
) {
  var game = Game(hamsters, 2, seed), rng = random.stream(seed, 1), moves = 0
  while game.turn() is not none {
    _ = game.play(wild_move(edit rng)) catch _ { continue }
    moves += 1

    // Each pick allows at most one grab by each rival, and each of those one unloading.
    expect moves <= (2 * 12 * hamsters) * hamsters * 2
  }

  heaps = game.cage.dishes + game.cage.hamsters.flat_map(hamster => hamster.burrow)
  for food in Food.all {
    expect heaps.sum(heap => heap.count(morsel => morsel == food)) == 2 * (2 * hamsters + 1)
  }
}

test "the win goes to the best total over all trips, and not to the best trip" {
  var game = simple_game(trips: 2)
  game.play_all([:tuck(:corn, :left), :tuck(:pea, :left), :tuck(:corn, :left), :go_home, :go_home])
  game.play_all([:unload_best, :unload_best])
  game.play_all([:tuck(:corn, :left), :go_home, :tuck(:corn, :left), :go_home, :unload_best])
  expect game.cage.hamsters.map(hamster => hamster.points()) == [3 + 0, 1 + 3]
  expect game.turn() is none and game.leaders() == [1]
}
