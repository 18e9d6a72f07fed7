// The skills and the characters. A sharp hamster's reasons are tested in tucks.tests, passes.tests,
// blocks.tests and gloats.tests.
import ./cheeks { Cheeks, Side }
import ./foods { Food }
import ./game { Game }
import ./players { play_out }
import ./sight { look }
import ./turn_order { Turn }
import ./winners { leaders }

// Gives the move of each seat's own character, when it holds `mine` and its one rival holds
// `theirs`.
fn moves_by_seat(mine: Cheeks, theirs: Cheeks, offered: List<Food>) -> List<Move> {
  List.filled_by(cast.size, seat => {
    rival = (seat + 1) % cast.size
    var memory = Memory(cast.size)
    for (who, cheeks) in [(seat, mine), (rival, theirs)] {
      for side in Side.all {
        for food in cheeks.on(side) { memory.watch([:picked(who, food, side)]) }
      }
    }

    decide(Sight { seat, task: :pick(0), dish: offered, pickers: [rival] }, memory).move
  })
}

test "Mabel blocks most readily" {
  // The pea adds two points more than the corn does, and the corn is worth three more to the rival.
  moves = moves_by_seat(Cheeks([:pea], [:pea]), Cheeks([:corn, :corn], [:corn]), [:corn, :pea])
  expect moves.map(move => move is :tuck(:corn, _)) == [false, true, false, false]
}

test "Gus takes the most risks, and Tilly the fewest" {
  // A berry adds two points, but two rolls in six then spill it, and the outermost nut too.
  right: List<Food> = [:apple, :berry, :apple, :berry]
  goes_on = [3, 5].map(run => {
    left = List.filled(5 - run, Food.seed) + List.filled(run, Food.nut)
    moves_by_seat(Cheeks(left, right), Cheeks(), [:berry, :berry]).map(move => move is :tuck(_, _))
  })

  expect goes_on == [[true, true, true, false], [false, false, true, false]]
}

test "a gentle hamster neither blocks nor gloats where a sharp one does both" {
  var memory = Memory(2)
  memory.watch([:picked(0, :corn, :left), :picked(0, :corn, :right), :picked(1, :pea, :left)])
  memory.watch([:picked(0, :corn, :left)])
  sight = Sight { seat: 1, task: :pick(0), dish: [:corn, :pea], pickers: [0] }
  expect decide(sight, memory, :sharp) is Decision { move: :tuck(:corn, _), thwarted: some(0) }
  expect decide(sight, memory, :gentle) == Decision { move: :tuck(:pea, :right) }
}

test "its moves are never refused" {
  ended = play_out(
    Game(each(2..5), 2, seed: each(0..8)),
    (game, memory) => decide(look(game), memory).move,
  )
  expect ended.cage.hamsters.all(hamster => hamster.points() > 0)
}

test "it beats a player who fills their cheeks evenly with whatever comes first" {
  ended = play_out(Game(2, 3, seed: each(0..10)), (game, memory) => {
    some(Turn { seat: 0, task: :pick(dish) }) =
      game.turn() else return decide(look(game), memory).move
    carried = memory.cheeks[0].size()
    if carried >= 8 { :go_home } else { :tuck(game.cage.dishes[dish][0], Side.all[carried % 2]) }
  })

  expect leaders(ended) == [1]
}
