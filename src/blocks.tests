// When a sharp hamster blocks, and what it will pay for that.
import random
import ./cast { Character, cast }
import ./cheeks { Side }
import ./computer { Decision, decide }
import ./drawn { Helping, Mouthful, PicksLeft }
import ./game { Game, HamsterCount }
import ./players { play_out }
import ./rival { haul_after }
import ./sharp { choose }
import ./sight { look, offering }
import ./tucks { expected_gain, worth_of_room }
import ./turn_order { Task }

const mabel = cast[1]

test "it takes the morsel that would have joined a rival's run, even a buried one" {
  remembered = [Cheeks([:corn, :corn], [:corn, :nut]), Cheeks([:pea])]
  sight = Sight { seat: 1, task: :pick(0), dish: [:apple, :corn, :pea], pickers: [0] }
  decision = choose(sight, remembered, cast[each(0..4)])
  expect decision.move is :tuck(:corn, _) and decision.thwarted == 0
}

test "it doesn't block a rival who has no pick left at this dish" {
  remembered = [Cheeks([:corn, :corn], [:corn]), Cheeks([:pea])]
  decision =
    choose(Sight { seat: 1, task: :pick(0), dish: [:apple, :corn, :pea] }, remembered, mabel)
  expect decision.move is :tuck(:pea, _) and decision.thwarted is none
}

test "it doesn't pay to take a morsel that a rival's two picks can do as well without" {
  // The apple and a corn would add three points, and so would both corns.
  remembered = [Cheeks([:pea]), Cheeks([:apple])]
  sight = Sight {
    seat: 0,
    task: :pick(0),
    dish: [:apple, :corn, :corn, :pea, :pea],
    pickers: [1, 0, 1],
  }

  decision = choose(sight, remembered, Character { ..mabel, spite: 1000.0 })
  expect decision.move is :tuck(:pea, _) and decision.thwarted is none
}

test "it risks a spill to spoil a rival's long run, where it would otherwise go home" {
  mine = Cheeks([:apple, :pea, :pea, :pea, :pea], [:nut, :seed, :nut, :nut])
  remembered = [mine, Cheeks(List.filled(4, Food.corn), List.filled(3, Food.corn))]
  sight = Sight { seat: 0, task: :pick(0), dish: [:berry, :corn] }
  expect choose(sight, remembered, mabel).move == :go_home

  decision = choose(Sight { ..sight, pickers: [1] }, remembered, mabel)
  expect decision.move is :tuck(:corn, _) and decision.thwarted == 1

  // With one more morsel, she'd hand the corn over half the time, and have more to lose.
  fuller = [mine.with_morsel(:right, :nut), remembered[1]]
  expect choose(Sight { ..sight, pickers: [1] }, fuller, mabel).move == :go_home
}

test "it grabs a spilled morsel that would have joined the next grabber's run" {
  remembered = [
    Cheeks([:berry, :nut, :nut, :apple], [:berry, :berry]),
    Cheeks([:corn, :seed, :nut], [:corn, :corn, :corn]),
  ]
  sight = offering(:grab(0), [:corn], waiting: [1], picks_left: 6)
  decision = choose(sight, remembered, cast[each(0..4)])
  expect decision.move is :tuck(:corn, _) and decision.thwarted == 1
}

test "it grabs what a picker needs, unless the dish has another" {
  remembered = [Cheeks([:pea]), Cheeks([:corn, :corn], [:corn])]
  sight = Sight {
    seat: 0,
    task: :grab(0),
    dish: [:corn, :nut],
    pickers: [1],
    spilled: [:corn],
    picks_left: 10,
  }

  character = cast[each(0..4)]
  decision = choose(sight, remembered, character)
  expect decision.move is :tuck(:corn, _) and decision.thwarted == 1
  expect choose(Sight { ..sight, dish: [:corn, :corn, :nut] }, remembered, character).move == :pass
}

test "it knows that a rival's grab is safe, however strained their cheeks are" {
  remembered = [Cheeks([:pea]), Cheeks(List.filled(7, Food.corn))]
  sight = offering(:grab(0), [:corn, :pea], waiting: [1])
  expect choose(sight, remembered, cast[each(0..4)]).move is :tuck(:corn, _)
}

test "with enough spite, it always takes the one morsel that a rival could safely add to a run" (
  left: Mouthful,
  right: Mouthful,
  saved: Mouthful,
  others: Helping,
  picks_left: PicksLeft,
) {
  // Corn is all that this rival holds, so any other food is worth just a point to them.
  rival = Cheeks(List.filled(saved.size, Food.corn), [:corn])
  task = each(Task.pick(0), Task.grab(0))
  if task is :pick(_) and rival.with_morsel(:right, :corn).strain() > 0 { return }

  // A risky pick may hand the corn over, so those are tested in whole games, below.
  if task is :pick(_) and not Cheeks(left, right).has_safe_side() { return }

  offered = others.filter(food => food != :corn) + [Food.corn]
  sight = offering(task, offered, waiting: [1], picks_left)
  decision = choose(sight, [Cheeks(left, right), rival], Character { ..mabel, spite: 1000.0 })
  expect decision.move is :tuck(:corn, _)
}

// Calls `check` at each pick and grab of a trip. Half the moves are tucks at random, so there are
// many spills.
fn for_each_turn(hamsters: HamsterCount, seed: Int, check: fn(Game, Sight, [Cheeks])) {
  var rng = random.stream(seed, 1)
  _ = play_out(Game(hamsters, 1, seed), (game, memory) => {
    sight = look(game)
    if sight.task is :unload { return :unload_best }

    check(game, sight, memory.cheeks)
    if rng.chance(0.5) {
      :tuck(sight.offered()[rng.below(sight.offered().size)], Side.all[rng.below(2)])
    } else {
      decide(sight, memory).move
    }
  })
}

test "it gives up points only for a block that leaves the rival worse off" (
  hamsters: HamsterCount,
  seed: Int,
  is_fierce: Bool,
) {
  for_each_turn(hamsters, seed, (game, sight, remembered) => {
    own = cast[sight.seat]
    character = Character { ..own, spite: if is_fierce { 5.0 } else { own.spite } }
    Decision { move, thwarted } = choose(sight, remembered, character)
    rival = thwarted else return
    selfish = choose(sight, remembered, Character { ..own, spite: 0.0 }).move
    left = haul_after(game, move, rival)
    denied = haul_after(game, sight.going_without(), rival) - left
    expect is_more(denied, 0.0)
    expect is_more(haul_after(game, selfish, rival), left)

    // It pays no more for a risky block than its spite makes of what that denies.
    if selfish == :go_home and move is :tuck(food, side) {
      mine = remembered[sight.seat]
      cost = -expected_gain(mine, mine.with_morsel(side, food), character.caution)
      expect cost < character.spite * denied
    }
  })
}

test "with enough spite, it never goes without when it could deny a rival's last turn at the dish" (
  hamsters: HamsterCount,
  seed: Int,
) {
  for_each_turn(hamsters, seed, (game, sight, remembered) => {
    move = choose(sight, remembered, Character { ..mabel, spite: 100_000.0 }).move
    if move is :tuck(_, _) { return }

    :pick(dish) | :grab(dish) = sight.task else panic("the turn is at a dish")
    for rival in 0..hamsters {
      turns = game.later_turns().filter(
        turn => turn.seat == rival and (turn.task == :pick(dish) or turn.task == :grab(dish))
      )
      if rival == sight.seat or turns.size != 1 { continue }

      // A grab costs the rival room, so they'd hardly miss a small one.
      missed = if turns[0].task is :grab(_) { worth_of_room } else { 0.0 }
      undisturbed = haul_after(game, move, rival)
      for food in sight.offered() {
        for side in Side.all {
          expect not is_more(undisturbed - haul_after(game, :tuck(food, side), rival), missed)
        }
      }
    }
  })
}
