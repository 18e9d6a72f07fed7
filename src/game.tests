import ./cage { Hamster }
import ./players { wild_move }
import ./winners { leaders }

// A game in which every dish has plenty of corn and peas, and nothing else.
fn simple_game(hamsters: HamsterCount = 2, trips: TripCount = 1, seed: Int = 1) -> Game {
  dish = List.filled(8, Food.corn) + List.filled(8, Food.pea)
  dishes = List.filled(trips * dishes_per_trip, dish)
  Game { ..Game(hamsters, trips, seed), cage: Cage(dishes, hamsters, trips) }
}

fn Game.play_all(edit self, moves: [Move]) {
  for move in moves { _ = @play(move) }
}

test "a hamster who has gone home picks no more until the next trip" {
  var game = simple_game(trips: 2)
  game.play_all([:go_home, :tuck(:corn, :left), :tuck(:corn, :right), :tuck(:pea, :left), :go_home])
  expect game.cage.hamsters[1].cheeks == Cheeks([:corn, :pea], [:corn])
  expect game.play(:unload_best) == [:unloaded(1, [:left, :left, :right]), :trip_ended(0)]
  expect game.turn() == Turn { seat: 1, task: :pick(6) }
  expect leaders(game) == [1]
}

test "automatic unloading carries on a run that was started by hand" {
  var game = simple_game()
  game.play_all([:go_home, :tuck(:pea, :left), :tuck(:corn, :right), :tuck(:corn, :right)])
  game.play_all([:go_home, :unload(:right), :unload_best])
  expect game.cage.hamsters[1].burrow == [[:corn, :corn, :pea]]
  expect game.turn() is none
}

// Seat 0 is at the burrow with these cheeks, and seat 1 has a pea to unload after it.
fn burrow_game(left: [Food], right: [Food]) -> Game {
  var game = simple_game()
  for food in left { game.cage.tuck(0, :left, 0, food) }
  for food in right { game.cage.tuck(0, :right, 1, food) }
  game.play_all([:go_home, :tuck(:pea, :left), :go_home])
  game
}

test "a named food comes from the left cheek and then the right, and carries on its run" {
  var game = burrow_game([:pea, :corn], [:corn, :corn, :corn])
  game.play_all([:unload(:right)])
  expect game.play(:unload_food(:corn)) == [:unloaded(0, [:left, :right, :right])]
  expect game.cage.hamsters[0].points() == 10
  expect game.turn() == Turn { seat: 0, task: :unload }
  expect game.play(:unload_food(:pea)) == [:unloaded(0, [:left])]
  expect game.play(:unload_food(:pea)) == [:unloaded(1, [:left]), :trip_ended(0)]
}

test "a name doesn't reach past another food" {
  var game = burrow_game([:corn, :pea, :corn], [:corn, :pea])
  expect game.play(:unload_food(:corn)) == [:unloaded(0, [:left])]
  expect game.play(:unload_food(:corn)) fails :buried(:corn)
  expect game.play(:unload_food(:nut)) fails :not_carried(:nut)
  expect game.cage.hamsters[0]
    == Hamster { cheeks: Cheeks([:corn, :pea], [:corn, :pea]), burrow: [[:corn]] }
}

test "moves against the rules are refused" {
  var game = simple_game()
  expect game.play(:tuck(:nut, :left)) fails :not_offered(:nut)
  expect game.play(:unload_best) fails :not_now(:pick(0))
  expect game.play(:unload_food(:pea)) fails :not_now(:pick(0))
  game.play_all([:tuck(:pea, :left), :go_home, :go_home])
  expect game.play(:unload(:right)) fails :empty_cheek(:right)
  expect game.play(:tuck(:pea, :left)) fails :not_now(:unload)
  game.play_all([:unload(:left)])
  expect game.play(:go_home) fails :game_over
}

test "a tie has several leaders" {
  var game = simple_game()
  game.play_all([:go_home, :go_home])
  expect game.turn() is none
  expect leaders(game) == [0, 1]
}

fn Game.load_die(edit self, roll: Int) {
  loop {
    var peek = copy @die
    if peek.between(1, 6) == roll { return }
    @die = peek
  }
}

// Seat 0 is about to pick, with three morsels in its left cheek and none in its right.
fn lopsided_game() -> Game {
  var game = simple_game(4)
  for food in [Food.corn, :corn, :pea] { game.cage.tuck(0, :left, 0, food) }
  game
}

test "a roll that's no more than the strain spills from the outside in" {
  var game = lopsided_game()
  roll = each(1..7)
  game.load_die(roll)
  events = game.play(:tuck(:corn, :left))
  expect events[..2] == [:picked(0, :corn, :left), :rolled(0, roll, 2)]
  if roll <= 2 {
    expect events[2..] == [:spilled(0, :corn, :left), :spilled(0, :pea, :left)]
    expect game.cage.hamsters[0].cheeks == Cheeks([:corn, :corn])
  } else {
    expect events.size == 2 and game.turn() == Turn { seat: 1, task: :pick(0) }
  }
}

test "rivals grab in turn until the spill is gone, and it costs them no pick" {
  var game = lopsided_game()
  game.load_die(1)
  game.play_all([:tuck(:corn, :left)])
  expect game.play(:tuck(:pea, :right)) == [:grabbed(1, :pea, :right)]
  expect game.play(:tuck(:pea, :right)) fails :not_offered(:pea)
  expect game.play(:tuck(:corn, :left)) == [:grabbed(2, :corn, :left)]
  expect game.turn() == Turn { seat: 1, task: :pick(0) }
}

test "nobody grabs from home, and what isn't grabbed stays in the dish" {
  var game = lopsided_game()
  game.gone_home.push(1)
  game.load_die(1)
  game.play_all([:tuck(:corn, :left)])
  expect game.turn() == Turn { seat: 2, task: :grab(0) }
  game.play_all([:pass, :pass])
  expect game.turn() == Turn { seat: 2, task: :pick(0) }
  expect game.cage.dishes[0].size == 14
}

test "a game of wild moves ends, with every morsel in a dish or a burrow" (
  hamsters: HamsterCount,
  seed: Int,
) {
  var game = Game(hamsters, 2, seed), rng = random.stream(seed, 1), moves = 0
  while game.turn() is not none {
    _ = game.play(wild_move(edit rng)) catch _ { continue }
    moves += 1

    // Each pick allows at most one grab by each rival, and each of those one unloading.
    expect moves <= (2 * 12 * hamsters) * hamsters * 2
  }

  heaps = game.cage.dishes + game.cage.hamsters.flat_map(hamster => hamster.burrow)
  for food in Food.all {
    expect heaps.sum(heap => heap.count(morsel => morsel == food)) == 2 * (2 * hamsters + 1)
  }
}

test "the win goes to the best total over all trips, and not to the best trip" {
  var game = simple_game(trips: 2)
  game.play_all([:tuck(:corn, :left), :tuck(:pea, :left), :tuck(:corn, :left), :go_home, :go_home])
  game.play_all([:unload_best, :unload_best])
  game.play_all([:tuck(:corn, :left), :go_home, :tuck(:corn, :left), :go_home, :unload_best])
  expect game.cage.hamsters.map(hamster => hamster.points()) == [3 + 0, 1 + 3]
  expect game.turn() is none and leaders(game) == [1]
}

// Follows README.md's rules as nested loops, with no queue of turns and none of the game's helpers.
// It makes random moves that are allowed, and expects each turn and event in its place.
type Referee {
  game: Game,
  dishes: List<List<Food>>,
  cheeks: List<[List<Food>; 2]>,
  die: Rng,
  whim: Rng,
  home: List<Seat> = [],
}

fn Referee.run_trip(edit self, trip: Size) {
  hamsters = @cheeks.size
  @home.clear()
  for course in 0..6 {
    for pick in 0..2 * hamsters {
      seat = (trip + course + pick) % hamsters
      if not @home.has(seat) { @pick(seat, 6 * trip + course) }
    }
  }

  for seat in 0..hamsters { @unload(seat, trip) }
  expect @game.cage.dishes == @dishes
}

// Leaves out the end of a trip, which comes with whichever move happens to be its last.
fn Referee.play(edit self, seat: Seat, task: Task, move: Move) -> List<Event> {
  expect @game.turn() == Turn { seat, task }
  trip = @game.trip
  var events = @game.play(move)
  if @game.trip != trip or @game.turn() is none { expect events.pop() == :trip_ended(trip) }
  events
}

fn Referee.tuck(edit self, seat: Seat, dish: Size, food: Food) -> Side {
  side = Side.all[@whim.below(2)]
  at = @dishes[dish].find(food) else panic("the dish has this food")
  @cheeks[seat][Int(side)].push(@dishes[dish].remove(at))
  side
}

fn Referee.strain(self, seat: Seat) -> Int {
  (left, right) = (@cheeks[seat][0].size, @cheeks[seat][1].size)
  [left - 4, right - 4, left - right - 2, right - left - 2].sum(excess => max(excess, 0))
}

fn Referee.pick(edit self, seat: Seat, dish: Size) {
  if @whim.below(15) == 0 {
    expect @play(seat, :pick(dish), :go_home) == [:went_home(seat)]
    @home.push(seat)
    return
  }

  expect @dishes[dish].size >= 2  // Even the last picker has a choice.
  food = @dishes[dish][@whim.below(@dishes[dish].size)]
  side = @tuck(seat, dish, food)
  var expected: List<Event> = [:picked(seat, food, side)], spilled = List<Food>()
  if @strain(seat) > 0 {
    roll = @die.between(1, 6)
    expected.push(:rolled(seat, roll, @strain(seat)))
    is_spill = roll <= @strain(seat)
    while is_spill and @strain(seat) > 0 {
      from: Side = if @cheeks[seat][1].size > @cheeks[seat][0].size { :right } else { :left }
      lost = @cheeks[seat][Int(from)].pop() else panic("the fuller cheek has a morsel")
      @dishes[dish].push(lost)
      spilled.push(lost)
      expected.push(:spilled(seat, lost, from))
    }
  }

  expect @play(seat, :pick(dish), :tuck(food, side)) == expected
  for distance in 1..@cheeks.size {
    rival = (seat + distance) % @cheeks.size
    if not @home.has(rival) and not spilled.is_empty() { @grab(rival, dish, edit spilled) }
  }
}

fn Referee.grab(edit self, seat: Seat, dish: Size, edit spilled: List<Food>) {
  for food in Food.all.filter(food => not spilled.has(food)) {
    expect @game.play(:tuck(food, :left)) fails :not_offered(food)
  }

  if @whim.below(3) == 0 {
    expect @play(seat, :grab(dish), :pass) == []
    return
  }

  food = spilled.remove(@whim.below(spilled.size))
  side = @tuck(seat, dish, food)
  expect @play(seat, :grab(dish), :tuck(food, side)) == [:grabbed(seat, food, side)]
}

fn Referee.unload(edit self, seat: Seat, trip: Size) {
  var pile = List<Food>()
  while @cheeks[seat].any(cheek => not cheek.is_empty()) {
    if @whim.below(2) == 0 {
      @name_food(seat, edit pile)
      continue
    }

    side = Side.all[@whim.below(2)]
    pile.push(@cheeks[seat][Int(side)].pop() else continue)
    expect @play(seat, :unload, :unload(side)) == [:unloaded(seat, [side])]
  }

  expect @game.cage.hamsters[seat].burrow[trip] == pile
}

fn Referee.name_food(edit self, seat: Seat, edit pile: List<Food>) {
  food = Food.all[@whim.below(6)]
  var order = List<Side>()
  while @cheeks[seat].find_where(cheek => cheek.last() == food) is some(at) {
    pile.push(@cheeks[seat][at].pop() else panic("that cheek has a morsel"))
    order.push(Side.all[at])
  }

  if not order.is_empty() {
    expect @play(seat, :unload, :unload_food(food)) == [:unloaded(seat, order)]
  } else if @cheeks[seat].any(cheek => cheek.has(food)) {
    expect @game.play(:unload_food(food)) fails :buried(food)
  } else {
    expect @game.play(:unload_food(food)) fails :not_carried(food)
  }
}

test "a whole game agrees with a plain referee" (
  hamsters: HamsterCount,
  trips: TripCount,
  seed: Int,
) {
  game = Game(hamsters, trips, seed)
  var referee = Referee {
    game,
    dishes: game.cage.dishes,
    cheeks: List.filled(hamsters, [List<Food>(), List<Food>()]),
    die: game.die,
    whim: random.stream(seed, 1),
  }

  for trip in 0..trips { referee.run_trip(trip) }
  expect referee.game.turn() is none
}
