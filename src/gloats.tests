// When a sharp hamster gloats over a block.
import random { Rng }
import ./cast { Character, cast }
import ./cheeks { Cheeks }
import ./foods { Food }
import ./game { Game, HamsterCount }
import ./players { play_out }
import ./sharp { choose }
import ./sight { Sight, look, offering }
import ./turn_order { Task }

const mabel = cast[1]

test "it doesn't gloat over a pick that it liked as well as any other" {
  sight = Sight {
    seat: 1,
    task: :pick(0),
    dish: [:berry, :nut, :seed],
    next_dish: [:berry, :corn, :corn, :nut, :pea],
    pickers: [0],
    picks_left: 10,
  }

  // The berry and the nut both start a run, and the next dish has one more of each.
  decision = choose(sight, [Cheeks([:nut]), Cheeks([:corn])], mabel)
  expect decision.move is :tuck(:nut, _) and decision.thwarted is none
}

test "a hamster whose spite is only enough to break ties never gloats" (
  hamsters: HamsterCount,
  seed: Int,
) {
  _ = play_out(Game(hamsters, 1, seed), (game, memory) => {
    sight = look(game)
    if sight.task is :unload { return :unload_best }

    decision = choose(sight, memory.cheeks, Character { ..cast[sight.seat], spite: 0.000_001 })
    expect decision.thwarted is none
    decision.move
  })
}

fn draw_foods(edit rng: Rng, count: Size) -> List<Food> {
  List.filled_by(count, _ => Food.all[rng.below(6)])
}

// Each morsel on offer blocks a rival, so even one that the hamster doesn't want is in the running.
test "it never gloats over the move that it would have made anyway" (seed: Int) {
  var rng = random.new(seed)
  for _ in 0..50 {
    remembered = [
      Cheeks(draw_foods(edit rng, rng.between(2, 6)), draw_foods(edit rng, rng.below(5))),
      Cheeks(List.filled(rng.between(1, 3), Food.apple), [:apple]),
      Cheeks(List.filled(rng.between(1, 3), Food.berry), [:berry]),
    ]
    task: Task = if rng.chance(0.5) { :pick(0) } else { :grab(0) }
    sight = Sight {
      ..offering(task, [:apple, :berry], waiting: [1, 2]),
      next_dish: draw_foods(edit rng, 7),
      picks_left: rng.below(12),
    }

    character = Character { ..cast[rng.below(4)], spite: if rng.chance(0.3) { 0.75 } else { 5.0 } }
    decision = choose(sight, remembered, character)
    if decision.thwarted is not none {
      expect decision.move != choose(sight, remembered, Character { ..character, spite: 0.0 }).move
    }
  }
}
