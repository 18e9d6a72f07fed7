# Each sharp hamster has a gloat of its own.
$ tmp/main --hamsters 4 --humans 0 --trips 1 --seed 4
TWO FULL CHEEKS  (=^.^=)  seed 4
Runs of matching food score, but what goes in last comes out first.
Type a pick such as "corn left" or "cl", or help for the rules.
New to this? Try hint, undo and --rivals gentle.

--- Trip 1 of 1, dish 1 of 6 ---
Pip tucks the apple in on the left.
Mabel remembers what Pip is saving, and smiles sweetly.
Mabel tucks the apple in on the left.
Gus tucks the corn in on the left.
Tilly remembers what Gus is saving, and squeaks an apology.
Tilly tucks the corn in on the left.
Pip tucks the nut in on the left.
Mabel tucks the nut in on the left.
Gus tucks the seed in on the left.
Tilly tucks the seed in on the left.

--- Trip 1 of 1, dish 2 of 6 ---
Mabel tucks the apple in on the right.
Gus tucks the corn in on the right.
Tilly remembers what Pip is saving, and squeaks an apology.
Tilly tucks the nut in on the right.
Pip remembers what Mabel is saving, and twitches a whisker.
Pip tucks the nut in on the left.
  Pip's cheeks wobble: a roll of 4 against a strain of 1. They hold.
Mabel tucks the berry in on the left.
Gus tucks the seed in on the left.
Tilly tucks the seed in on the left.
Pip tucks the pea in on the right.

--- Trip 1 of 1, dish 3 of 6 ---
Gus tucks the corn in on the right.
Tilly tucks the corn in on the right.
Pip remembers what Gus is saving, and twitches a whisker.
Pip tucks the corn in on the right.
Mabel tucks the apple in on the right.
Gus tucks the apple in on the left.
Tilly tucks the apple in on the left.
Pip tucks the berry in on the right.
Mabel tucks the berry in on the left.

--- Trip 1 of 1, dish 4 of 6 ---
Tilly tucks the corn in on the right.
Pip tucks the nut in on the left.
Mabel tucks the apple in on the right.
Gus remembers what Pip is saving, and barges in.
Gus tucks the nut in on the right.
Tilly remembers what Mabel is saving, and squeaks an apology.
Tilly tucks the apple in on the left.
  Tilly's cheeks wobble: a roll of 1 against a strain of 1. Splutter!
  The apple pops out of Tilly's left cheek.
Pip grabs the spilled apple, and tucks it in on the right!
Pip remembers what Mabel is saving, and twitches a whisker.
Pip tucks the berry in on the left.
  Pip's cheeks wobble: a roll of 5 against a strain of 1. They hold.
Mabel tucks the pea in on the left.
  Mabel's cheeks wobble: a roll of 4 against a strain of 1. They hold.
Gus tucks the pea in on the left.
  Gus's cheeks wobble: a roll of 1 against a strain of 1. Splutter!
  The pea pops out of Gus's left cheek.
Pip grabs the spilled pea, and tucks it in on the right!

--- Trip 1 of 1, dish 5 of 6 ---
Pip tucks the nut in on the right.
  Pip's cheeks wobble: a roll of 2 against a strain of 3. Splutter!
  The nut pops out of Pip's right cheek.
  The berry pops out of Pip's left cheek.
  The pea pops out of Pip's right cheek.
Mabel grabs the spilled pea, and tucks it in on the left!
Gus grabs the spilled nut, and tucks it in on the right!
Mabel remembers what Pip is saving, and smiles sweetly.
Mabel tucks the nut in on the right.
  Mabel's cheeks wobble: a roll of 1 against a strain of 2. Splutter!
  The pea pops out of Mabel's left cheek.
  The pea pops out of Mabel's left cheek.
Gus grabs the spilled pea, and tucks it in on the left!
Pip grabs the spilled pea, and tucks it in on the left!
Gus tucks the seed in on the right.
  Gus's cheeks wobble: a roll of 6 against a strain of 2. They hold.
Tilly tucks the corn in on the right.
Pip tucks the pea in on the left.
  Pip's cheeks wobble: a roll of 1 against a strain of 2. Splutter!
  The pea pops out of Pip's left cheek.
  The pea pops out of Pip's left cheek.
Mabel grabs the spilled pea, and tucks it in on the left!
Gus grabs the spilled pea, and tucks it in on the left!
Mabel tucks the berry in on the right.
  Mabel's cheeks wobble: a roll of 5 against a strain of 2. They hold.
Gus scurries home.
Tilly tucks the berry in on the left.
  Tilly's cheeks wobble: a roll of 2 against a strain of 1. They hold.

--- Trip 1 of 1, dish 6 of 6 ---
Mabel scurries home.
Tilly tucks the corn in on the right.
  Tilly's cheeks wobble: a roll of 3 against a strain of 2. They hold.
Pip tucks the nut in on the left.
  Pip's cheeks wobble: a roll of 2 against a strain of 1. They hold.
Tilly scurries home.
Pip tucks the apple in on the right.
  Pip's cheeks wobble: a roll of 1 against a strain of 2. Splutter!
  The nut pops out of Pip's left cheek.
  The apple pops out of Pip's right cheek.

--- Trip 1 of 1, at the burrows ---
Pip unloads: L L L L R R R R
Mabel unloads: L L L R L R L R R R
Gus unloads: L L L L L R R R L R R
Tilly unloads: L L L L L R R R R R

=== Scores after trip 1 ===
         total  trip
  Pip       12   +12  nut x3, apple x2, berry, corn, pea
  Mabel     20   +20  pea, berry x3, nut x2, apple x4
  Gus       19   +19  pea x2, apple, seed x3, nut x2, corn x3
  Tilly     21   +21  berry, apple, seed x2, corn x5, nut

Tilly wins, and sleeps on a full burrow all winter.
