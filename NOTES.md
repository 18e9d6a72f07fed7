# Notes

## Open questions about the spec
- **Where is a spilled morsel?** The spec allows only a dish, a cheek or a burrow, so there's no floor and no bag. A spill lands in the shared dish, and food that's yet to be served waits in other dishes.
- **What does a grab cost?** Here it's a free extra morsel, outside the order of turns. It rolls for no spill of its own, so that spills can't go back and forth forever.
- **Can a run go on from one trip to the next?** Here it can't, so that a score depends on the two stacks alone.
- **Should the computer always take the morsel that would join my run?** Here it weighs that against its own points at every pick and grab, so it goes home if a block would risk too much of its haul. Always blocking would be closer to the spec's words, and would cost it more spills.
- **Should a watched game show the board?** Here it's drawn only for a person's turn, so `--humans 0` tells the moves without the dishes or the cheeks, even with `--open-cheeks`. It could be drawn at each dish instead.

## Rules that must always hold
1. Only the outermost morsel in a cheek can be unloaded or spilled.
2. Automatic unloading always finds the highest score available from the two stacks.
3. Every morsel is in exactly one dish, cheek or burrow.
4. Cheeks that are neither lopsided nor overfull never spill.
5. A move that's refused costs me nothing.
6. Computer hamsters remember every pick, and know nothing that I couldn't have seen.
7. Every game ends.

## Other rules that a player would notice
- There are 2 to 4 hamsters and 1 to 9 trips. People play the first seats, in the order Pip, Mabel, Gus, Tilly.
- A dish has two morsels for each hamster and one more. Each trip serves equal amounts of the six foods. Leftovers stay in their dish, out of play.
- The first pick moves on by one seat with each dish, and each trip is opened by the next seat.
- A spill comes from whichever cheek is fuller, a morsel at a time, and from the left if they're level.
- Rivals grab in seat order, starting after the spiller. What nobody grabs stays in the dish, for anyone's ordinary pick.
- At a pick or a grab, I see the dish in play and the next one of the same trip. The computer sees no more than that.
- Going home is always safe. Everyone unloads once the picking is over, and nothing spills while unloading.
- Hamsters who tie for the most points share the win.
- To block a rival, the computer may take a morsel that it doesn't want, rather than pass or go home. It never turns down one that can cost it nothing.
- Under the computer, Mabel blocks most readily, Gus takes the most risks and Tilly the fewest. A hamster gloats only when blocking made it give up a move that it liked better.
- A seed and the same moves repeat a game.
- `quit`, or the end of the input, leaves the game with no winner and exit code 0. A bad option exits with 2, and input that can't be read with 1. A closed pipe ends the game with 141. If output can't be written for another reason, play goes on, and the game then exits with 101.
