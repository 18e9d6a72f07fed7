# Notes

## Open questions about the spec
- **Where is a spilled morsel?** The spec allows only a dish, a cheek or a burrow, so there's no floor and no bag. A spill lands in the shared dish, and food that's yet to be served waits in other dishes.
- **What does a grab cost?** Here it's a free extra morsel, outside the order of turns. It rolls for no spill of its own, so that spills can't go back and forth forever.
- **Can a run go on from one trip to the next?** Here it can't, so that a score depends on the two stacks alone.

## Rules that must always hold
1. Only the outermost morsel in a cheek can be unloaded or spilled.
2. Automatic unloading always finds the highest score available from the two stacks.
3. Every morsel is in exactly one dish, cheek or burrow.
4. Cheeks that are neither lopsided nor overfull never spill.
5. A move that's refused costs me nothing.
6. Computer hamsters remember every pick, and know nothing that I couldn't have seen.
7. Every game ends.
