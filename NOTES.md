# Notes

## Rules that must always hold
1. Only the outermost morsel in a cheek can be unloaded or spilled.
2. Automatic unloading always finds the highest score available from the two stacks.
3. Every morsel is in exactly one dish, cheek or burrow.
4. Cheeks that are neither lopsided nor overfull never spill.
5. A move that's refused costs me nothing.
6. Computer hamsters remember every pick that hasn't been taken back, and know nothing that I couldn't have seen.
7. Every game ends, however I use my undos.
8. Hints and undos leave no trace on play: my game goes just as it would have with the same seed and only the moves that I kept.
9. A hint is always a move that I may make, and rests on nothing that I couldn't have seen.
10. Naming a food never unloads any other food.
11. One undo takes back all that a name unloaded, until the trip is scored.
12. A hamster gloats only if it gave up a move that it liked better, and would have made had it not cared about blocking. So it never gloats over the move that it would have made anyway, or over a grab when it had no room to save.
13. A sharp hamster passes only to save room for a safe pick that it has left, so it never goes home as its next move. It never turns down a morsel that can cost it nothing.
14. A sharp hamster never gives up points for a block, safe or risky, unless that leaves the rival worse off on average than both going without and the move that it gave up would. That counts only the rival's grab and their remaining picks at this dish. Within that rule, it weighs a block against its own points at every pick and grab, so it may take a morsel that it doesn't want, but goes home if a block would risk too much of its haul. A risky pick counts for no more than it denies the rival, and a grab for whichever they'd miss more, their own grab or their picks.

## Other rules that a player would notice
**At the dish**
- There are 2 to 4 hamsters and 1 to 9 trips. People play the first seats, in the order Pip, Mabel, Gus, Tilly.
- A dish has two morsels for each hamster and one more. Each trip serves equal amounts of the six foods. Leftovers stay in their dish, out of play.
- The first pick moves on by one seat with each dish, and each trip is opened by the next seat.
- A spill comes from whichever cheek is fuller, a morsel at a time, and from the left if they're level. It lands in the dish in play, since there's no floor.
- Rivals grab in seat order, starting after the spiller. A grab costs no pick and rolls no die. What nobody grabs stays in the dish, for anyone's ordinary pick.

**At the burrow**
- Going home is always safe. Everyone unloads once the picking is over, and nothing spills while unloading.
- A run goes on from one move to the next, but never from one trip to the next.
- A name that would unload nothing is refused: `There's no corn in your cheeks.` if I carry none, and `Your corn is behind other food.` if I do.
- `a` alone is apple, and not `auto`. At a pick or a grab, a name alone gets the same reply as `left` alone.
- Hamsters who tie for the most points share the win.

**The computer**
- Its hamsters are all sharp, or all gentle. Any other value of `--rivals` is a bad option.
- Among sharp hamsters, Mabel blocks most readily, Gus takes the most risks and Tilly the fewest.
- A gentle hamster breaks a tie by the emptier cheek, then the left, then the first food in the alphabet.

**Hints and undos**
- Hints are unlimited, and play with my seat's character. For a tuck, a hint shows my haul before and after, supposing that nothing spills, and names the rival that the hamster would gloat over. At the burrow, it's the next cheek that `auto` would take.
- To an undo, a pass is a move, and so is a whole `auto`. The turn that it goes back to is shown again.
- Unused undos don't carry over to the next trip. An undo that's refused isn't spent, and "none left" is said ahead of "nothing to undo".
- If a finished game had any hint or undo, the line after the verdict counts them, for everyone together. Refused undos don't count, and an undo lowers neither count.

**The terminal**
- Every game opens by pointing to `hint`, `undo` and `--rivals gentle`, and the help explains all three.
- At a pick or a grab, I see the dish in play, the next one of the same trip, my haul, and everyone's points from finished trips.
- The board is drawn only for a person's turn, so `--humans 0` tells the moves without the dishes or the cheeks, even with `--open-cheeks`.
- A seed, the same options and the same moves repeat a whole game.
- `quit`, or the end of the input, leaves the game with no winner and exit code 0. A bad option exits with 2, and input that can't be read with 1. A closed pipe ends the game with 141. If output can't be written for another reason, play goes on, and the game then exits with 101.
