# Two Full Cheeks

A food-drafting game for the terminal. Hamsters take turns picking morsels from a shared dish and tucking them into the left or right cheek. Runs of matching food score at the burrow, but whatever went in last must come out first. The computer's hamsters remember your picks, and will take the morsel that you needed.

    stet build
    tmp/main                            # you are Pip, against Mabel and Gus
    tmp/main --hamsters 4 --humans 2    # two people at one keyboard, and two rivals
    tmp/main --trips 1 --open-cheeks    # a short game, with nothing to remember
    tmp/main --humans 0 --seed 5        # watch a game, the same one each time

This is `tmp/main --seed 12`, after `apple left` and `corn left`. The outermost morsels are beside the mouth.

    Mabel remembers what Pip is saving, and smiles sweetly.
    Mabel tucks the corn in on the right.
    Gus tucks the nut in on the right.

      Pip   (apple corn =^.^= )
      Mabel    (? berry =^.^= corn)
      Gus       (? seed =^.^= nut)

      Dish: apple, berry, nut, pea, seed
      Next: apple, berry x3, corn x2, seed
      Spill risk: left 1 in 6, right safe
    Pip, your pick? (FOOD left, FOOD right, home)

## How to play
- **Pick** with `corn left`, or just `cl`. A trip has six dishes, and everyone picks twice from each. That's more than fits comfortably, so type `home` when you've pushed your luck far enough.
- **Spill.** Each morsel past four in a cheek is 1 strain, and so is each past a difference of two between your cheeks. After a pick, a die roll that's no more than your strain makes you spill until no strain is left.
- **Grab.** Each rival who hasn't gone home may take one spilled morsel for free, or `pass`.
- **Unload** with `left` and `right`, or type `auto` at any point for the best order. Runs of 1, 2, 3, 4, 5… score 1, 3, 6, 10, 15…

A game has one trip for each hamster, and the most points wins. `help` and `quit` work at any question.

## What's proved
- Only the outermost morsel in a cheek can be unloaded or spilled.
- Automatic unloading empties both cheeks, and no other order would have scored more, even if you began by hand.
- No move loses, copies or changes a morsel: dishes, cheeks and burrows together always hold as much of each food as was dealt.
- Cheeks that are neither lopsided nor overfull never spill.
- A move that's refused changes nothing.
- A trip's haul is scored by the rule above.

The proofs don't rule out a crash.

## What's only tested
The deal, the order of turns, the odds of a spill, who may grab, who wins, and that games end. That the computer's memory matches the real cheeks, that it sees no more than a player does, and that its moves are allowed and sensible. Reading commands, and all that's printed.
