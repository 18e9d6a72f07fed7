# Reviews

## 2027-01-09, at 6a14b0f

I found two small bugs, both in how a sharp hamster treats a spill. Hints share them. I found none in the rules, the scores, undo or unloading by name.

### Bugs

**1. A sharp hamster passes on a free morsel, and then goes straight home.**

    printf '%s\n' nl nl sr pl sr sr pl al sr pl nr home auto |
      tmp/main --hamsters 2 --trips 1 --seed 52 --open-cheeks

- Right answer: Mabel grabs the pea that Pip spills at dish 5, and then goes home. A grab rolls no die and going home is safe, so it can cost her nothing, and NOTES.md says "It never turns down a morsel that can cost it nothing." With a person in her seat who does just that, the game ends 19 to 19, and they share the win.
- What it did: `The pea pops out of Pip's left cheek.` is followed at once by `Mabel scurries home.` She loses, 18 to 19.
- A person gets the same advice. With `--hamsters 2 --trips 1 --seed 56`, the lines `al pl ar bl pr cl pr cl br hint pass hint` (one to a line) give `Hint: pass` and then `Hint: home`, with no move by anyone else in between.
- In 2,100 trips played by hints alone, 452 of 2,960 passes were followed by going home at that hamster's next turn. In 117 of those, nobody else had moved in between.

**2. At a grab, a sharp hamster leaves the morsel that the next picker needs.**

    printf '%s\n' al al br nl cr nl ar ar ar ar home auto |
      tmp/main --trips 1 --seed 615 --open-cheeks

- Right answer: Gus spills two apples at dish 5, and Pip grabs one. Mabel should grab the other. It's the only apple in the dish, Pip picks next, and it would make Pip's run of five apples a run of six. SPEC.md says that computer hamsters "take the morsel that would have joined your runs", and NOTES.md that a sharp one "weighs a block against its own points at every pick and grab". This block rolls no die, and gives her a point.
- What it did: Mabel passes, and Pip picks the apple, for a haul of 26 in place of 20. On her very next turn she takes a 1 in 6 risk for a smaller block against Gus.
- In the same 2,100 trips, a pass left the very next picker the dish's only morsel of the food that they then took 121 times, for up to 7 points.

### For the owner to decide
These are as the notes or the ticket have them, but could hurt a player.
- **A name can leave some of its food behind, without saying so.** This is the open question in NOTES.md. Only the letters and the next picture show that a morsel behind another food stayed in the cheek.
- **`a` at the burrow means apple, not `auto`.** If an apple is outermost, it's unloaded at once, which may spoil the best order. Mending that takes one of the trip's three undos, if any is left.
- **If output can't be written, play goes on unseen.** With output to a full device, the complaint and exit code 101 come only at the end.

### What I tried
- 1,500 whole games against a referee of my own, which read the screen through a pipe: 2 to 4 hamsters, 1 to 4 people, up to 9 trips, sharp and gentle rivals, and open and closed cheeks. It checked cheeks, spills, risks, hauls, hints, scores, winners and closing counts. The games had about 38,000 unloadings by name, in mixed case and shortened, and 11,600 undos. Each game was played again with only the moves that were kept, and told the same story. Nothing differed.
- Names for food that's absent or behind another, at a pick or a grab, and with a cheek after them. Undos in a row, across people, after a scored trip and past the third.
- 2,100 trips played by hints alone. Every block was of a food that the rival held, and no hint said `home` when there was a safe pick. The two bugs came from these.
- The least and greatest seeds, and options that are out of range, repeated or malformed. Empty lines, CRLF, no last newline, NUL, invalid UTF-8, closed input, and the game piped into itself. A line of 100 MB was refused in 21 s. The longest game of computers alone takes 0.4 s. README.md's sample screen is what the game prints.
- Two slips in a scratch copy, to see where the proofs stop. All claims were still proved when a typed food's name was played as `auto`, and when the computer was shown no morsels at a grab. The program has neither slip.

## 2027-01-09, second review, at 755e04a

I looked where the review above didn't, and found two more small bugs, both in a sharp hamster's blocks. Hints share them. The code hasn't changed, so the two bugs above are still open.

### Bugs

**3. A sharp hamster pays for a block that helps the rival, and can throw away a sure win.**

    printf '%s\n' bl al br nl pl nr pass ar cl ar pass pl nr nr home auto |
      tmp/main --hamsters 2 --trips 1 --seed 5804 --open-cheeks

- Right answer: Mabel goes home at her last pick of dish 6. She leads 18 to 14, and Pip's one remaining pick can bring him to 17 at most. NOTES.md says that a sharp hamster "weighs a block against its own points", and this block loses on both counts. It spills 3 times in 6, and then Pip may grab a nut with no roll, where picking it would have risked 2 in 6. On average, it takes her from 18 to 17.5, and raises him from 15.3 to 15.5.
- What it did: Mabel gloats, takes the nut and spills it. Pip grabs it, and wins 17 to 15.
- A person in her seat is told `Hint: nut left (haul 18 to 20), to block Pip`. One who types `home` there wins.
- In 4,500 trips, hints gave 537 risky blocks in place of going home. By an estimate that counts just the rival's grab and next pick, 267 of them left that rival better off on average.

**4. A sharp hamster sometimes gloats when the block cost it nothing.**

    tmp/main --hamsters 4 --humans 0 --trips 1 --seed 121

- Right answer: no gloat at Gus's first pick of dish 5. NOTES.md says "A hamster gloats only when blocking made it give up a move that it liked better." The berry on the right takes his haul from 17 to 21, and no other tuck gives more or risks less. A scratch build with every hamster's spite set to 0 makes the same move there.
- What it did: `Gus remembers what Mabel is saving, and barges in.` A hint in his seat ends with `to block Mabel`.
- It's rare: 3 of 20,410 gloats. Mabel does it at dish 5 of seed 24, with the same options.

### For the owner to decide
- **A seed repeats the dice only with the same `--trips`.** Seed 5 with `--humans 0` opens with rolls of 4, 3, 1 for one trip, and 2, 4, 4 for two. `--help` says that a seed will "repeat the dishes and dice of an earlier game", and the opening line gives the seed alone.
- **A hint may show a haul that can't be reached.** With seven morsels in the left cheek and none in the right, I got `Hint: berry right (haul 9 to 11), to block Pip`. A spill was certain, and would leave 6. The help does say "if nothing spills", and the screen shows the risk.
- **Mabel is the easiest sharp rival, and Gus the hardest.** In 1,000 games of four computers, Gus won 356, Pip and Tilly 219 each, and Mabel 151. The rest were shared. Gentle hamsters won about equally from every seat.

### What I tried
- 1,500 games of computers alone against the same games played by people who follow every hint. The moves and gloats were the same. So were the moves of 1,500 gentle games, against my own reading of the gentle rule.
- 4,500 trips with every hint compared with the scratch build's, and each risky block's worth to both hamsters worked out. The two bugs came from these.
- Whether gentle rivals are easier. Over 600 games each, a player who follows the hints won 95% against gentle rivals and 33% against sharp ones. One who takes the best average gain won 85% and 18%.
- 400 trips of reckless play, up to a strain of 18. All 4,183 certain spills happened. About 43,000 rolls of the die fell evenly, and 200 games with no seed got 200 different ones.
- A real terminal: Ctrl-D on an empty and a half-typed line, Ctrl-C, a resize, stopping and resuming, a hang-up, non-blocking input, pasted lines, arrow keys, tabs and a byte-order mark. A question left for over six minutes still took its answer. Nothing went wrong.
- The help's unloading example, by hand, and wins shared by three.
