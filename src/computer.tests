import random { Rng }
import ./cast { Character }
import ./cheeks { Cheeks, Side }
import ./drawn { Helping, Mouthful, PicksLeft }
import ./foods { Food }
import ./game { Game, HamsterCount, Task, Turn }
import ./players { play_out }
import ./rival { haul_after }
import ./sharp { choose }
import ./sight { look, offering }
import ./tucks { expected_gain, is_more, worth_of_room }

const mabel = cast[1]

test "it adds to its own run" {
  sight = Sight { seat: 1, task: :pick(0), dish: [:apple, :corn, :pea] }
  expect choose(sight, [Cheeks(), Cheeks([:corn])], mabel).move is :tuck(:corn, _)
}

test "it takes the morsel that would have joined a rival's run, even a buried one" {
  remembered = [Cheeks([:corn, :corn], [:corn, :nut]), Cheeks([:pea])]
  sight = Sight { seat: 1, task: :pick(0), dish: [:apple, :corn, :pea], pickers: [0] }
  decision = choose(sight, remembered, cast[each(0..4)])
  expect decision.move is :tuck(:corn, _) and decision.thwarted == 0
}

test "it grabs a spilled morsel that would have joined the next grabber's run" {
  remembered = [
    Cheeks([:berry, :nut, :nut, :apple], [:berry, :berry]),
    Cheeks([:corn, :seed, :nut], [:corn, :corn, :corn]),
  ]
  sight = offering(:grab(0), [:corn], waiting: [1], picks_left: 6)
  decision = choose(sight, remembered, cast[each(0..4)])
  expect decision.move is :tuck(:corn, _) and decision.thwarted == 1
}

test "it grabs what a picker needs, unless the dish has another" {
  remembered = [Cheeks([:pea]), Cheeks([:corn, :corn], [:corn])]
  sight = Sight {
    seat: 0,
    task: :grab(0),
    dish: [:corn, :nut],
    pickers: [1],
    spilled: [:corn],
    picks_left: 10,
  }

  character = cast[each(0..4)]
  decision = choose(sight, remembered, character)
  expect decision.move is :tuck(:corn, _) and decision.thwarted == 1
  expect choose(Sight { ..sight, dish: [:corn, :corn, :nut] }, remembered, character).move == :pass
}

test "it knows that a rival's grab is safe, however strained their cheeks are" {
  remembered = [Cheeks([:pea]), Cheeks(List.filled(7, Food.corn))]
  sight = offering(:grab(0), [:corn, :pea], waiting: [1])
  expect choose(sight, remembered, cast[each(0..4)]).move is :tuck(:corn, _)
}

test "it risks a spill to spoil a rival's long run, where it would otherwise go home" {
  mine = Cheeks([:apple, :pea, :pea, :pea, :pea], [:nut, :seed, :nut, :nut])
  remembered = [mine, Cheeks(List.filled(4, Food.corn), List.filled(3, Food.corn))]
  sight = Sight { seat: 0, task: :pick(0), dish: [:berry, :corn] }
  expect choose(sight, remembered, mabel).move == :go_home

  decision = choose(Sight { ..sight, pickers: [1] }, remembered, mabel)
  expect decision.move is :tuck(:corn, _) and decision.thwarted == 1

  // With one more morsel, she'd hand the corn over half the time, and have more to lose.
  fuller = [mine.with_morsel(:right, :nut), remembered[1]]
  expect choose(Sight { ..sight, pickers: [1] }, fuller, mabel).move == :go_home
}

test "with enough spite, it always takes the one morsel that a rival could safely add to a run" (
  left: Mouthful,
  right: Mouthful,
  saved: Mouthful,
  others: Helping,
  picks_left: PicksLeft,
) {
  // Corn is all that this rival holds, so any other food is worth just a point to them.
  rival = Cheeks(List.filled(saved.size, Food.corn), [:corn])
  task = each(Task.pick(0), Task.grab(0))
  if task is :pick(_) and rival.with_morsel(:right, :corn).strain() > 0 { return }

  // A risky pick may hand the corn over, so those are tested in whole games, below.
  if task is :pick(_) and not Cheeks(left, right).has_safe_side() { return }

  offered = others.filter(food => food != :corn) + [Food.corn]
  sight = offering(task, offered, waiting: [1], picks_left)
  decision = choose(sight, [Cheeks(left, right), rival], Character { ..mabel, spite: 1000.0 })
  expect decision.move is :tuck(:corn, _)
}

test "it doesn't gloat over a pick that it liked as well as any other" {
  sight = Sight {
    seat: 1,
    task: :pick(0),
    dish: [:berry, :nut, :seed],
    next_dish: [:berry, :corn, :corn, :nut, :pea],
    pickers: [0],
    picks_left: 10,
  }

  // The berry and the nut both start a run, and the next dish has one more of each.
  decision = choose(sight, [Cheeks([:nut]), Cheeks([:corn])], mabel)
  expect decision.move is :tuck(:nut, _) and decision.thwarted is none
}

test "a hamster whose spite is only enough to break ties never gloats" (
  hamsters: HamsterCount,
  seed: Int,
) {
  _ = play_out(Game(hamsters, 1, seed), (game, memory) => {
    sight = look(game)
    if sight.task is :unload { return :unload_best }

    decision = choose(sight, memory.cheeks, Character { ..cast[sight.seat], spite: 0.000_001 })
    expect decision.thwarted is none
    decision.move
  })
}

fn draw_foods(edit rng: Rng, count: Size) -> List<Food> {
  List.filled_by(count, _ => Food.all[rng.below(6)])
}

// Each morsel on offer blocks a rival, so even one that the hamster doesn't want is in the running.
test "it never gloats over the move that it would have made anyway" (seed: Int) {
  var rng = random.new(seed)
  for _ in 0..50 {
    remembered = [
      Cheeks(draw_foods(edit rng, rng.between(2, 6)), draw_foods(edit rng, rng.below(5))),
      Cheeks(List.filled(rng.between(1, 3), Food.apple), [:apple]),
      Cheeks(List.filled(rng.between(1, 3), Food.berry), [:berry]),
    ]
    task: Task = if rng.chance(0.5) { :pick(0) } else { :grab(0) }
    sight = Sight {
      ..offering(task, [:apple, :berry], waiting: [1, 2]),
      next_dish: draw_foods(edit rng, 7),
      picks_left: rng.below(12),
    }

    character = Character { ..cast[rng.below(4)], spite: if rng.chance(0.3) { 0.75 } else { 5.0 } }
    decision = choose(sight, remembered, character)
    if decision.thwarted is not none {
      expect decision.move != choose(sight, remembered, Character { ..character, spite: 0.0 }).move
    }
  }
}

test "it doesn't pay to take a morsel that a rival's two picks can do as well without" {
  // The apple and a corn would add three points, and so would both corns.
  remembered = [Cheeks([:pea]), Cheeks([:apple])]
  sight = Sight {
    seat: 0,
    task: :pick(0),
    dish: [:apple, :corn, :corn, :pea, :pea],
    pickers: [1, 0, 1],
  }

  decision = choose(sight, remembered, Character { ..mabel, spite: 1000.0 })
  expect decision.move is :tuck(:pea, _) and decision.thwarted is none
}

// Calls `check` at each pick and grab of a trip. Half the moves are tucks at random, so there are
// many spills.
fn for_each_turn(hamsters: HamsterCount, seed: Int, check: fn(Game, Sight, [Cheeks])) {
  var rng = random.stream(seed, 1)
  _ = play_out(Game(hamsters, 1, seed), (game, memory) => {
    sight = look(game)
    if sight.task is :unload { return :unload_best }

    check(game, sight, memory.cheeks)
    if rng.chance(0.5) {
      :tuck(sight.offered()[rng.below(sight.offered().size)], Side.all[rng.below(2)])
    } else {
      decide(sight, memory).move
    }
  })
}

test "it gives up points only for a block that leaves the rival worse off" (
  hamsters: HamsterCount,
  seed: Int,
  is_fierce: Bool,
) {
  for_each_turn(hamsters, seed, (game, sight, remembered) => {
    own = cast[sight.seat]
    character = Character { ..own, spite: if is_fierce { 5.0 } else { own.spite } }
    Decision { move, thwarted } = choose(sight, remembered, character)
    rival = thwarted else return
    selfish = choose(sight, remembered, Character { ..own, spite: 0.0 }).move
    left = haul_after(game, move, rival)
    denied = haul_after(game, sight.going_without(), rival) - left
    expect is_more(denied, 0.0)
    expect is_more(haul_after(game, selfish, rival), left)

    // It pays no more for a risky block than its spite makes of what that denies.
    if selfish == :go_home and move is :tuck(food, side) {
      mine = remembered[sight.seat]
      cost = -expected_gain(mine, mine.with_morsel(side, food), character.caution)
      expect cost < character.spite * denied
    }
  })
}

test "with enough spite, it never goes without when it could deny a rival's last turn at the dish" (
  hamsters: HamsterCount,
  seed: Int,
) {
  for_each_turn(hamsters, seed, (game, sight, remembered) => {
    move = choose(sight, remembered, Character { ..mabel, spite: 100_000.0 }).move
    if move is :tuck(_, _) { return }

    :pick(dish) | :grab(dish) = sight.task else panic("the turn is at a dish")
    for rival in 0..hamsters {
      turns = game.later_turns().filter(
        turn => turn.seat == rival and (turn.task == :pick(dish) or turn.task == :grab(dish))
      )
      if rival == sight.seat or turns.size != 1 { continue }

      // A grab costs the rival room, so they'd hardly miss a small one.
      missed = if turns[0].task is :grab(_) { worth_of_room } else { 0.0 }
      undisturbed = haul_after(game, move, rival)
      for food in sight.offered() {
        for side in Side.all {
          expect not is_more(undisturbed - haul_after(game, :tuck(food, side), rival), missed)
        }
      }
    }
  })
}

test "it doesn't block a rival who has no pick left at this dish" {
  remembered = [Cheeks([:corn, :corn], [:corn]), Cheeks([:pea])]
  decision =
    choose(Sight { seat: 1, task: :pick(0), dish: [:apple, :corn, :pea] }, remembered, mabel)
  expect decision.move is :tuck(:pea, _) and decision.thwarted is none
}

test "it keeps its cheeks level when that costs nothing" {
  sight = Sight { seat: 0, task: :pick(0), dish: [:corn] }
  expect choose(sight, [Cheeks([:corn, :corn])], mabel).move == :tuck(:corn, :right)
}

test "it takes a fine haul home rather than risk it for a scrap" {
  full = List.filled(5, Food.corn)
  expect choose(Sight { seat: 0, task: :pick(0), dish: [:pea] }, [Cheeks(full, full)], mabel).move
    == :go_home
}

test "it grabs a morsel that it can use, and saves its room otherwise" {
  sight = offering(:grab(0), [:pea], picks_left: 10)
  expect choose(sight, [Cheeks([:pea])], mabel).move is :tuck(:pea, _)
  expect choose(sight, [Cheeks([:nut])], mabel).move == :pass
}

test "with no picks left, it grabs a free point however full its cheeks are" {
  mine = Cheeks([:pea, :berry, :seed, :seed, :apple], [:apple, :apple, :apple, :berry])
  sight = offering(:grab(5), [:nut, :nut], picks_left: 0)
  expect choose(sight, [mine], cast[each(0..4)]).move is :tuck(:nut, _)
}

test "it never turns down a morsel that can cost it nothing" (
  left: Mouthful,
  right: Mouthful,
  offered: Helping,
  picks_left: PicksLeft,
) {
  mine = Cheeks(left, right)
  task = each(Task.pick(0), Task.grab(0))
  has_safe_pick = Side.all.any(side => mine.with_morsel(side, :nut).strain() == 0)
  is_free = if task is :grab(_) {
    // No later pick that would have been safe goes short of room.
    picks_left == 0 or not has_safe_pick or mine.size() + 1 + picks_left <= 8
  } else {
    has_safe_pick
  }

  sight = offering(task, offered, picks_left: picks_left)
  if is_free {
    expect choose(sight, [mine], cast[each(0..4)]).move is :tuck(_, _)
  }
}

test "a sharp hamster that passes never goes home as its next move" (
  hamsters: HamsterCount,
  seed: Int,
) {
  var has_passed = List.filled(hamsters, false)
  _ = play_out(Game(hamsters, 2, seed), (game, memory) => {
    sight = look(game)
    move = decide(sight, memory).move
    expect not (has_passed[sight.seat] and move == :go_home)
    has_passed[sight.seat] = move == :pass
    move
  })
}

// Gives the move of each seat's own character, when it holds `mine` and its one rival holds
// `theirs`.
fn moves_by_seat(mine: Cheeks, theirs: Cheeks, offered: List<Food>) -> List<Move> {
  List.filled_by(cast.size, seat => {
    rival = (seat + 1) % cast.size
    var memory = Memory(cast.size)
    for (who, cheeks) in [(seat, mine), (rival, theirs)] {
      for side in Side.all {
        for food in cheeks.on(side) { memory.watch([:picked(who, food, side)]) }
      }
    }

    decide(Sight { seat, task: :pick(0), dish: offered, pickers: [rival] }, memory).move
  })
}

test "Mabel blocks most readily" {
  // The pea adds two points more than the corn does, and the corn is worth three more to the rival.
  moves = moves_by_seat(Cheeks([:pea], [:pea]), Cheeks([:corn, :corn], [:corn]), [:corn, :pea])
  expect moves.map(move => move is :tuck(:corn, _)) == [false, true, false, false]
}

test "Gus takes the most risks, and Tilly the fewest" {
  // A berry adds two points, but two rolls in six then spill it, and the outermost nut too.
  right: List<Food> = [:apple, :berry, :apple, :berry]
  goes_on = [3, 5].map(run => {
    left = List.filled(5 - run, Food.seed) + List.filled(run, Food.nut)
    moves_by_seat(Cheeks(left, right), Cheeks(), [:berry, :berry]).map(move => move is :tuck(_, _))
  })

  expect goes_on == [[true, true, true, false], [false, false, true, false]]
}

test "a gentle hamster neither blocks nor gloats where a sharp one does both" {
  var memory = Memory(2)
  memory.watch([:picked(0, :corn, :left), :picked(0, :corn, :right), :picked(1, :pea, :left)])
  memory.watch([:picked(0, :corn, :left)])
  sight = Sight { seat: 1, task: :pick(0), dish: [:corn, :pea], pickers: [0] }
  expect decide(sight, memory, :sharp) is Decision { move: :tuck(:corn, _), thwarted: some(0) }
  expect decide(sight, memory, :gentle) == Decision { move: :tuck(:pea, :right) }
}

test "its moves are never refused" {
  ended = play_out(
    Game(each(2..5), 2, seed: each(0..8)),
    (game, memory) => decide(look(game), memory).move,
  )
  expect ended.cage.hamsters.all(hamster => hamster.points() > 0)
}

test "it beats a player who fills their cheeks evenly with whatever comes first" {
  ended = play_out(Game(2, 3, seed: each(0..10)), (game, memory) => {
    some(Turn { seat: 0, task: :pick(dish) }) =
      game.turn() else return decide(look(game), memory).move
    carried = memory.cheeks[0].size()
    if carried >= 8 { :go_home } else { :tuck(game.cage.dishes[dish][0], Side.all[carried % 2]) }
  })

  expect ended.leaders() == [1]
}
