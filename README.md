# Two Full Cheeks

A food-drafting game for the terminal. Hamsters take turns picking morsels from a shared dish and tucking them into the left or right cheek. Runs of matching food score at the burrow, but whatever went in last must come out first. The computer's hamsters remember your picks, and will take the morsel that you needed.

    stet build
    tmp/main                            # you are Pip, against Mabel and Gus
    tmp/main --rivals gentle            # rivals who take small risks, and never block on purpose
    tmp/main --hamsters 4 --humans 2    # two people at one keyboard, and two rivals
    tmp/main --trips 1 --open-cheeks    # a short game, with nothing to remember
    tmp/main --humans 0 --seed 5        # watch a game, the same one each time

A seed repeats a game's dishes and dice only with the same `--hamsters` and `--trips`.

This is `tmp/main --seed 12`, after `apple left` and `corn left`. The outermost morsels are beside the mouth, and your haul is the most that your cheeks would unload for now.

    Mabel remembers what Pip is saving, and smiles sweetly.
    Mabel tucks the corn in on the right.
    Gus tucks the nut in on the right.

      Pip   (apple corn =^.^= )
      Mabel    (? berry =^.^= corn)
      Gus       (? seed =^.^= nut)

      Haul: 2. Totals: Pip 0, Mabel 0, Gus 0
      Dish: apple, berry, nut, pea, seed
      Next: apple, berry x3, corn x2, seed
      Spill risk: left 1 in 6, right safe
    Pip, your pick? (FOOD left, FOOD right, home)

## How to play
- **Pick** with `corn left`, or just `cl`. A trip has six dishes, and everyone picks twice from each. That's more than fits comfortably, so type `home` when you've pushed your luck far enough.
- **Spill.** Each morsel past four in a cheek is 1 strain, and so is each past a difference of two between your cheeks. After a pick, a die roll that's no more than your strain makes you spill until no strain is left.
- **Grab.** Each rival who hasn't gone home may take one spilled morsel for free, or `pass`.
- **Unload** a morsel with `left` or `right`, or a food with its name, as in `corn` or just `c`. A name is one move, which takes that food from the left cheek and then the right, but leaves any that's behind another food. Type `auto` at any point for the best order. Runs of 1, 2, 3, 4, 5… score 1, 3, 6, 10, 15…
- **Ask** for a `hint`, to see what the computer would do in your seat. It plays sharply for this, even against gentle rivals.
- **Take back** the last move that a person made with `undo`, until the trip is scored. The people share three undos a trip. The die goes back too, so the same move meets the same roll.

A game has one trip for each hamster, and the most points wins. `hint`, `undo`, `help` and `quit` work at any question.

A sharp hamster gives up points for a block only if that leaves the rival worse off on average, allowing for their grab if the pick spills. It looks no further than that grab and the rival's remaining picks at this dish, so later dishes and other hamsters' moves may still undo a block. Hints have the same limit.

## What's proved
The proofs cover what each move, hint and undo does. It's only tested that the game reads your commands and options rightly, and carries out the ones that you gave.

**Moves**
- Only the outermost morsel in a cheek can be unloaded or spilled. A pick or a grab goes in outermost, and whatever stays in a cheek keeps its order.
- A move changes no other hamster's cheeks or burrow, nothing that was unloaded on another trip, and no dish but the one in play.
- No move loses, copies or changes a morsel: dishes, cheeks and burrows together always hold as much of each food as was dealt.
- Naming a food never unloads any other. It empties both cheeks of that food, but for any that's behind another. That's one move, so one undo takes it all back until the trip is scored.
- Cheeks that are neither lopsided nor overfull never spill, and a grab never causes a spill.
- A move is refused just when it's the wrong kind for the turn, the food isn't on offer, the cheek is empty, the named food is outermost in neither cheek or the game is over. A refused move changes nothing.

**Scores**
- Automatic unloading empties both cheeks, outermost morsels first, in the order that it reports. No other order would have scored more, even if you began by hand.
- What's unloaded on a trip is scored by its runs, as told above, and a hamster's total is the sum of its trips.
- The winners are just those whose total nobody beats, and there's always at least one.

**The end**
- Every game ends, after at most 388 moves for each trip, however everyone plays. With undos, it's at most 1,555 moves and undos for each trip. Hints and refusals don't count, so a person can still stall.
- No trip is skipped, and none ends with food in a cheek.

**The computer**
- Its memory always matches the real cheeks, even after an undo.
- Besides that memory, it gets only the dish in play, which of its morsels are on offer, the trip's next dish and the turns to come. What it gets is the same whatever the die will roll, whatever the later dishes hold, and however a dish is shuffled.
- It always finds a move that's allowed, and that move is the one that's made.
- Shown any morsel, a sharp hamster passes only if it has a pick left and a cheek that could take it safely, and goes home only if neither cheek could.
- Of the morsels that it's shown, a gentle hamster takes the one that gives the largest haul at a strain of 0 or 1. It goes home or passes only if there's none. Ties go to the emptier cheek, then the left, then the first food in the game's list. It looks at no rival's cheeks, never gloats, and unloads automatically.

**Hints and undos**
- A hint changes nothing but the count of hints, and its move is always one that you may make.
- It's worked out from just what the computer would get in your seat, and what you've already unloaded on this trip. At a pick or a grab, it's the sharp computer's move.
- An undo puts the game, the die and the computer's memory back exactly as they were before the last move that a person made and hasn't taken back.
- It's refused just when the trip's three undos are used, or no person's move is left to take back on this trip, and then it changes nothing. The move that scores a trip leaves nothing to undo, and three undos for the next.

**Crashes**
- No option, seed or typed line can make the game overflow a number, index out of range or run out of stack, from the deal to the verdict. That leaves out running out of memory, and output that can't be written.

## What's only tested
- Which options change a seed's dishes and dice.
- The deal, the order of turns, the odds of a spill, how much spills and from which cheek, and who may grab what. Apart from the deal, whole games are compared with a plain referee.
- All that's printed, including the scores, the winner's name and the reason for a refusal. Whole games are followed from their printed lines alone, and the screen shows a person every dish that the computer sees.
- That the computer, and so a hint, is shown every morsel that's on offer, and at a grab the whole dish and its picks to come.
- That the sharp computer plays sensibly: that it blocks, takes a grab that it has room for, and keeps to each hamster's character.
- That a block that it gloats over leaves the rival worse off, which is compared with a plain model of their grab and picks. That it never gloats over the move that it would make with no spite, and that in whole games it never goes home as its next move after a pass.
- How much strain there is, beyond whether there's any, and that the foods are listed in the order of the alphabet. A gentle hamster's choice is compared with a plain reading of its rule.
- That a whole game with hints and undos prints the same turns as one with only the moves that were kept.
- That a hint at the burrow is the cheek that `auto` would take.
- That a name unloads the left cheek before the right, as its letters show.
