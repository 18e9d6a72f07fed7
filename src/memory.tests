import ./game { Game, HamsterCount }
import ./players { play_wildly }

test "memory matches the real cheeks after every move" (hamsters: HamsterCount, seed: Int) {
  play_wildly(Game(hamsters, 2, seed), seed, (game, memory) => {
    expect memory.cheeks == game.cage.hamsters.map(hamster => hamster.cheeks)
  })
}
