import random
import ./game { Game, HamsterCount }
import ./wild { wild_move }

test "memory matches the real cheeks after every move" (hamsters: HamsterCount, seed: Int) {
  var game = Game(hamsters, 2, seed), memory = Memory(hamsters), rng = random.stream(seed, 1)
  while game.turn() is not none {
    events = game.play(wild_move(edit rng)) catch _ { continue }
    memory.watch(events)
    expect memory.cheeks == game.cage.hamsters.map(hamster => hamster.cheeks)
  }
}
