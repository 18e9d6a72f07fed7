# Two Full Cheeks

Two Full Cheeks is a food-drafting game for the terminal. Hamsters take turns picking morsels from a shared dish, and tuck each into the left or right cheek. Runs of matching food score at the burrow, but whatever went in last must come out first. The computer's hamsters remember your picks, and will take the morsel that you needed.

## A first game
Run `stet build` once, and then start `tmp/main`. You are Pip, and play against Mabel and Gus. In this example, you type the lines that are marked with `>`, without the mark.

    $ tmp/main --seed 2
    TWO FULL CHEEKS  (=^.^=)  seed 2
    Runs of matching food score, but what goes in last comes out first.
    Type a pick such as "corn left" or "cl", or help for the rules.
    New to this? Try hint, undo and --rivals gentle.

    --- Trip 1 of 3, dish 1 of 6 ---

      Pip   ( =^.^= )
      Mabel ( =^.^= )
      Gus   ( =^.^= )

      Haul: 0. Totals: Pip 0, Mabel 0, Gus 0
      Dish: apple, berry x2, corn x2, pea, seed
      Next: berry, corn, nut x2, pea x2, seed
      Spill risk: left safe, right safe
    Pip, your pick? (FOOD left, FOOD right, home)
    > corn left
    Pip tucks the corn in on the left.
    Mabel remembers what Pip is saving, and smiles sweetly.
    Mabel tucks the corn in on the left.
    Gus tucks the berry in on the left.

      Pip    (corn =^.^= )
      Mabel  (corn =^.^= )
      Gus   (berry =^.^= )

      Haul: 1. Totals: Pip 0, Mabel 0, Gus 0
      Dish: apple, berry, pea, seed
      Next: berry, corn, nut x2, pea x2, seed
      Spill risk: left safe, right safe
    Pip, your pick? (FOOD left, FOOD right, home)
    > hint
    Hint: berry left (haul 1 to 2), to block Gus
    Pip, your pick? (FOOD left, FOOD right, home)
    > quit
    You curl up for a nap, and leave the game unfinished.

Each hamster's cheeks are drawn on either side of its face, with the outermost morsels beside the mouth. A rival's other morsels show as `?`, so you have to remember them. Your haul is the most that your cheeks would unload for now.

## How to play
A game has one trip for each hamster, and the hamster with the most points wins.

- **Pick** a morsel by typing its food and a cheek, as in `corn left`, or just `cl`. A trip has six dishes, and everyone picks twice from each. That's more than fits comfortably, so type `home` when you've pushed your luck far enough.
- **Spills** come from strain. Each morsel past four in a cheek is 1 strain, and so is each past a difference of two between your cheeks. After a pick, a die roll that's no more than your strain makes you spill until no strain is left.
- **Grab** one spilled morsel for free when a rival spills, or type `pass`. You can't grab once you've gone home.
- **Unload** a morsel at the burrow with `left` or `right`, or a food with its name, as in `corn` or just `c`. A name is one move, which takes that food from the left cheek and then the right, but leaves any that's behind another food. Type `auto` at any point to unload the rest in the best order. Runs of 1, 2, 3, 4 and 5 score 1, 3, 6, 10 and 15, and so on.
- **Ask** for a `hint` to see what a sharp computer hamster would do in your seat, even if your rivals are gentle.
- **Take back** the last move that a person made, and all that followed it, with `undo`. The people share three undos a trip, and a trip stands once it's scored. The die goes back too, so the same move meets the same roll.

You can type `hint`, `undo`, `help` or `quit` at any question.

## Other games
    tmp/main --rivals gentle            # play against easier rivals
    tmp/main --hamsters 4 --humans 2    # share the keyboard with a friend, against two rivals
    tmp/main --trips 1 --open-cheeks    # play a short game, with nothing to remember
    tmp/main --humans 0 --seed 5        # watch a game, the same one each time

Each game prints its seed at the top. A seed repeats a game's dishes and dice only with the same `--hamsters` and `--trips`.

The computer's hamsters are sharp unless you ask for gentle ones. A sharp hamster blocks you by taking a morsel that you need, and gloats if it gave up a better move to do so. It gives up points for a block only if that leaves you worse off on average. But it looks no further than your grab at a spill and your remaining picks at this dish, so later dishes and other hamsters' moves may still undo a block. Hints have the same limit.

A gentle hamster never gloats, or blocks on purpose. It takes whatever gives it the largest haul at a strain of 0 or 1, and goes home or passes if every tuck would strain it more.

## What's proved
`stet prove` shows that these hold in every game.

- Only the outermost morsel in a cheek can be unloaded or spilled, and no morsel is ever lost or copied. Cheeks with no strain never spill, and a refused move changes nothing.
- Automatic unloading gets the highest score that's left to get, and naming a food unloads no other. Runs score as told above, and the highest total wins.
- The computer remembers the cheeks truly, and knows nothing of the die or of the dishes that aren't on show. Its moves and its hints are always ones that the rules allow.
- Given the morsels that it sees, a gentle hamster chooses as told above. A sharp one passes only if it has a safe pick left, and doesn't go home while it could pick safely.
- A hint doesn't change the game, and an undo puts it back exactly as it was before that move, die and all.
- Every game ends, as long as the players keep making moves.
- Nothing that you type can crash the game, unless memory runs out or the output can't be written.

## What's only tested
`stet test --scripts` tries these on recorded and random games.

- The game reads your commands and options rightly, and prints what really happened, including the scores and the winner.
- The deal, the order of turns, the amount of strain, the odds and size of a spill, and who may grab it all follow the rules. A seed repeats a game, and a game with undos goes as if you had made only the moves that you kept.
- The computer sees every morsel that's on offer, and a sharp hamster blocks and gloats as told above. A hint at the burrow follows the best order.
