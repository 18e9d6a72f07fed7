# Notes

## Open questions about the spec
- Does rule 14 cover safe picks too? The ticket's fault names only risky ones, and other moves were to be weighed as before, but the rule says "never". So a safe block is weighed as before, unless it would cost points and deny nothing, as when a rival's two picks could make as much of a pair of corn as of the apple that's taken. Then it isn't made. Is that what's wanted?

## Rules that must always hold
1. Only the outermost morsel in a cheek can be unloaded or spilled.
2. Automatic unloading always finds the highest score available from the two stacks.
3. Every morsel is in exactly one dish, cheek or burrow.
4. Cheeks that are neither lopsided nor overfull never spill.
5. A move that's refused costs me nothing.
6. Computer hamsters remember every pick that hasn't been taken back, and know nothing that I couldn't have seen.
7. Every game ends, however I use my undos.
8. Hints and undos leave no trace on play: my game goes just as it would have with the same seed and only the moves that I kept.
9. A hint is always a move that I may make, and rests on nothing that I couldn't have seen.
10. Naming a food never unloads any other food.
11. One undo takes back all that a name unloaded, until the trip is scored.
12. A hamster never gloats over the move that it would have made anyway.
13. A sharp hamster that passes never goes home as its next move.
14. A sharp hamster never gives up points for a block that leaves that rival no worse off on average, counting only the rival's grab and their remaining picks at this dish.

## Other rules that a player would notice
- There are 2 to 4 hamsters and 1 to 9 trips. People play the first seats, in the order Pip, Mabel, Gus, Tilly.
- A dish has two morsels for each hamster and one more. Each trip serves equal amounts of the six foods. Leftovers stay in their dish, out of play.
- There's no floor and no bag. A spill lands in the shared dish, and food that's yet to be served waits in other dishes.
- The first pick moves on by one seat with each dish, and each trip is opened by the next seat.
- A spill comes from whichever cheek is fuller, a morsel at a time, and from the left if they're level.
- A grab is a free extra morsel, outside the order of turns, and rolls for no spill of its own.
- Rivals grab in seat order, starting after the spiller. What nobody grabs stays in the dish, for anyone's ordinary pick.
- At a pick or a grab, I see the dish in play and the next one of the same trip. The computer sees no more than that.
- Going home is always safe. Everyone unloads once the picking is over, and nothing spills while unloading.
- At the burrow, a food's name unloads the left cheek for as long as that food is outermost, and then the right. Any of it that's behind another food stays there. A run of that food goes on.
- A name that would unload nothing is refused: `There's no corn in your cheeks.` if I carry none, and `Your corn is behind other food.` if I do.
- A name alone may be shortened as in a pick, so `a` is apple, and not `auto`. At a pick or a grab, it gets the same reply as `left` alone.
- A run never goes on from one trip to the next.
- Hamsters who tie for the most points share the win.
- The board is drawn only for a person's turn, so `--humans 0` tells the moves without the dishes or the cheeks, even with `--open-cheeks`.
- A haul is the most that a hamster's cheeks would unload for now. At a pick or a grab, I see mine, and everyone's points from finished trips.
- Every game opens by pointing to `hint`, `undo` and `--rivals gentle`, and the help explains all three.
- The computer's hamsters are all sharp, or with `--rivals gentle` all gentle. Any value but those two is a bad option.
- A sharp hamster weighs a block against its own points at every pick and grab. It may take a morsel that it doesn't want, rather than pass or go home, but goes home if a block would risk too much of its haul. It never turns down a morsel that can cost it nothing.
- A risky pick counts as a block for no more than it denies that rival on average, allowing for their grab if it spills. Any block that costs points has to leave the rival worse off than going without would, and than the move that the hamster gave up would.
- At a grab, a block counts against rivals who still have a pick at this dish, as well as those who still have a grab. For a rival with both, it counts for whichever they'd miss more.
- A sharp hamster may pass only while it has a safe pick left to save room for. With none, it always grabs, and grabbing rather than passing is no cause to gloat.
- Among sharp hamsters, Mabel blocks most readily, Gus takes the most risks and Tilly the fewest.
- A hamster gloats only if it would have made another move that it liked better, had it not cared about blocking.
- A gentle hamster considers only the tucks that leave it a strain of 0 or 1, and takes the one with the largest haul. Ties go to the emptier cheek, then the left, then the first food in the alphabet. With no such tuck, it goes home or passes. It never blocks on purpose or gloats, and still unloads for the best score.
- A hint is the move that a sharp hamster would make in my seat, with that seat's character, even against gentle rivals. For a tuck, it shows my haul before and after, supposing that nothing spills, and names the rival that the hamster would gloat over. At the burrow, it's the next cheek that `auto` would take. Hints are unlimited.
- An undo takes back the latest standing move that any person made on this trip, and all that followed it. A pass counts as a move, and so does a whole `auto`, or all that a food's name unloads. The computer forgets it all, and the die goes back. That turn is then shown again.
- The people share three undos a trip, and unused ones don't carry over. Once a trip's scores are shown, it stands. An undo that's refused isn't spent, and "none left" is said ahead of "nothing to undo".
- If a finished game had any hint or undo, the line after the verdict counts them, for everyone together. Refused undos don't count, and an undo lowers neither count.
- A seed, the same options and the same moves repeat a game.
- `quit`, or the end of the input, leaves the game with no winner and exit code 0. A bad option exits with 2, and input that can't be read with 1. A closed pipe ends the game with 141. If output can't be written for another reason, play goes on, and the game then exits with 101.
