# The same move meets the same roll, and an unloading can be undone.
$ tmp/main --hamsters 2 --humans 1 --trips 1 --seed 4 --rivals gentle
TWO FULL CHEEKS  (=^.^=)  seed 4
Runs of matching food score, but what goes in last comes out first.
Type a pick such as "corn left" or "cl", or help for the rules.
New to this? Try hint, undo and --rivals gentle.

--- Trip 1 of 1, dish 1 of 6 ---

  Pip   ( =^.^= )
  Mabel ( =^.^= )

  Haul: 0. Totals: Pip 0, Mabel 0
  Dish: apple, berry x2, nut, pea
  Next: apple, berry, nut x2, pea
  Spill risk: left safe, right safe
Pip, your pick? (FOOD left, FOOD right, home)
> apple left
Pip tucks the apple in on the left.
Mabel tucks the berry in on the left.

  Pip   (apple =^.^= )
  Mabel (berry =^.^= )

  Haul: 1. Totals: Pip 0, Mabel 0
  Dish: berry, nut, pea
  Next: apple, berry, nut x2, pea
  Spill risk: left safe, right safe
Pip, your pick? (FOOD left, FOOD right, home)
> berry left
Pip tucks the berry in on the left.
Mabel tucks the nut in on the right.

--- Trip 1 of 1, dish 2 of 6 ---
Mabel tucks the berry in on the left.

  Pip   (apple berry =^.^= )
  Mabel     (? berry =^.^= nut)

  Haul: 2. Totals: Pip 0, Mabel 0
  Dish: apple, nut x2, pea
  Next: apple, berry, corn x3
  Spill risk: left 1 in 6, right safe
Pip, your pick? (FOOD left, FOOD right, home)
> apple left
Pip tucks the apple in on the left.
  Pip's cheeks wobble: a roll of 1 against a strain of 1. Splutter!
  The apple pops out of Pip's left cheek.
Mabel grabs the spilled apple, and tucks it in on the right!
Mabel tucks the nut in on the left.

  Pip   (apple berry =^.^= )
  Mabel     (? ? nut =^.^= apple ?)

  Haul: 2. Totals: Pip 0, Mabel 0
  Dish: nut, pea
  Next: apple, berry, corn x3
  Spill risk: left 1 in 6, right safe
Pip, your pick? (FOOD left, FOOD right, home)
> undo
Pip takes back a move (2 left this trip).

  Pip   (apple berry =^.^= )
  Mabel     (? berry =^.^= nut)

  Haul: 2. Totals: Pip 0, Mabel 0
  Dish: apple, nut x2, pea
  Next: apple, berry, corn x3
  Spill risk: left 1 in 6, right safe
Pip, your pick? (FOOD left, FOOD right, home)
> apple left
Pip tucks the apple in on the left.
  Pip's cheeks wobble: a roll of 1 against a strain of 1. Splutter!
  The apple pops out of Pip's left cheek.
Mabel grabs the spilled apple, and tucks it in on the right!
Mabel tucks the nut in on the left.

  Pip   (apple berry =^.^= )
  Mabel     (? ? nut =^.^= apple ?)

  Haul: 2. Totals: Pip 0, Mabel 0
  Dish: nut, pea
  Next: apple, berry, corn x3
  Spill risk: left 1 in 6, right safe
Pip, your pick? (FOOD left, FOOD right, home)
> home
Pip scurries home.

--- Trip 1 of 1, dish 3 of 6 ---
Mabel tucks the apple in on the right.
Mabel tucks the berry in on the right.

--- Trip 1 of 1, dish 4 of 6 ---
Mabel tucks the nut in on the left.
Mabel tucks the corn in on the left.
  Mabel's cheeks wobble: a roll of 5 against a strain of 1. They hold.

--- Trip 1 of 1, dish 5 of 6 ---
Mabel scurries home.

--- Trip 1 of 1, at the burrows ---

  (apple berry =^o^= )
  Unloaded: nothing (0 points)
  Best score in reach: 2
Pip, unload which cheek? (left, right, FOOD, auto)
> undo
Pip takes back a move (1 left this trip).

--- Trip 1 of 1, dish 2 of 6 ---

  Pip   (apple berry =^.^= )
  Mabel     (? ? nut =^.^= apple ?)

  Haul: 2. Totals: Pip 0, Mabel 0
  Dish: nut, pea
  Next: apple, berry, corn x3
  Spill risk: left 1 in 6, right safe
Pip, your pick? (FOOD left, FOOD right, home)
> home
Pip scurries home.

--- Trip 1 of 1, dish 3 of 6 ---
Mabel tucks the apple in on the right.
Mabel tucks the berry in on the right.

--- Trip 1 of 1, dish 4 of 6 ---
Mabel tucks the nut in on the left.
Mabel tucks the corn in on the left.
  Mabel's cheeks wobble: a roll of 5 against a strain of 1. They hold.

--- Trip 1 of 1, dish 5 of 6 ---
Mabel scurries home.

--- Trip 1 of 1, at the burrows ---

  (apple berry =^o^= )
  Unloaded: nothing (0 points)
  Best score in reach: 2
Pip, unload which cheek? (left, right, FOOD, auto)
> hint
Hint: left
Pip, unload which cheek? (left, right, FOOD, auto)
> left
Pip unloads: L

  (apple =^o^= )
  Unloaded: berry (1 point)
  Best score in reach: 2
Pip, unload which cheek? (left, right, FOOD, auto)
> undo
Pip takes back a move (0 left this trip).

  (apple berry =^o^= )
  Unloaded: nothing (0 points)
  Best score in reach: 2
Pip, unload which cheek? (left, right, FOOD, auto)
> auto
Pip unloads: L L
Mabel unloads: L L L L L R R R R

=== Scores after trip 1 ===
         total  trip
  Pip        2    +2  berry, apple
  Mabel     14   +14  corn, nut x2, berry x3, apple x2, nut

Mabel wins, and sleeps on a full burrow all winter.
Hints: 1. Undos: 3.
