# Gentle rivals play a whole trip.
$ tmp/main --hamsters 3 --humans 0 --trips 1 --seed 5 --rivals gentle
TWO FULL CHEEKS  (=^.^=)  seed 5
Runs of matching food score, but what goes in last comes out first.
Type a pick such as "corn left" or "cl", or help for the rules.
New to this? Try hint, undo and --rivals gentle.

--- Trip 1 of 1, dish 1 of 6 ---
Pip tucks the apple in on the left.
Mabel tucks the apple in on the left.
Gus tucks the nut in on the left.
Pip tucks the nut in on the right.
Mabel tucks the pea in on the right.
Gus tucks the seed in on the right.

--- Trip 1 of 1, dish 2 of 6 ---
Mabel tucks the apple in on the left.
Gus tucks the nut in on the left.
Pip tucks the berry in on the left.
Mabel tucks the pea in on the right.
Gus tucks the corn in on the right.
Pip tucks the corn in on the right.

--- Trip 1 of 1, dish 3 of 6 ---
Gus tucks the nut in on the left.
Pip tucks the berry in on the left.
Mabel tucks the pea in on the left.
Gus tucks the corn in on the right.
Pip tucks the berry in on the right.
Mabel tucks the corn in on the right.

--- Trip 1 of 1, dish 4 of 6 ---
Pip tucks the apple in on the left.
Mabel tucks the pea in on the left.
Gus tucks the nut in on the left.
Pip tucks the corn in on the right.
Mabel tucks the seed in on the right.
Gus tucks the seed in on the left.
  Gus's cheeks wobble: a roll of 4 against a strain of 1. They hold.

--- Trip 1 of 1, dish 5 of 6 ---
Mabel tucks the pea in on the left.
  Mabel's cheeks wobble: a roll of 3 against a strain of 1. They hold.
Gus tucks the nut in on the right.
  Gus's cheeks wobble: a roll of 1 against a strain of 1. Splutter!
  The seed pops out of Gus's left cheek.
Pip grabs the spilled seed, and tucks it in on the left!
Pip scurries home.
Mabel scurries home.
Gus tucks the nut in on the left.
  Gus's cheeks wobble: a roll of 6 against a strain of 1. They hold.

--- Trip 1 of 1, dish 6 of 6 ---
Gus scurries home.

--- Trip 1 of 1, at the burrows ---
Pip unloads: L L R L L R L R R
Mabel unloads: R R L L L R R L L
Gus unloads: L L L L L R R R R

=== Scores after trip 1 ===
         total  trip
  Pip       12   +12  seed, apple, corn, berry x3, apple, corn, nut
  Mabel     20   +20  seed, corn, pea x5, apple x2
  Gus       25   +25  nut x6, corn x2, seed

Gus wins, and sleeps on a full burrow all winter.
