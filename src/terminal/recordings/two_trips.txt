# A scored trip stands, and the next has its own undos.
$ tmp/main --hamsters 2 --humans 1 --trips 2 --seed 7 --rivals gentle
TWO FULL CHEEKS  (=^.^=)  seed 7
Runs of matching food score, but what goes in last comes out first.
Type a pick such as "corn left" or "cl", or help for the rules.
New to this? Try hint, undo and --rivals gentle.

--- Trip 1 of 2, dish 1 of 6 ---

  Pip   ( =^.^= )
  Mabel ( =^.^= )

  Haul: 0. Totals: Pip 0, Mabel 0
  Dish: apple x3, nut, pea
  Next: berry, nut, pea, seed x2
  Spill risk: left safe, right safe
Pip, your pick? (FOOD left, FOOD right, home)
> apple left
Pip tucks the apple in on the left.
Mabel tucks the apple in on the left.

  Pip   (apple =^.^= )
  Mabel (apple =^.^= )

  Haul: 1. Totals: Pip 0, Mabel 0
  Dish: apple, nut, pea
  Next: berry, nut, pea, seed x2
  Spill risk: left safe, right safe
Pip, your pick? (FOOD left, FOOD right, home)
> undo
Pip takes back a move (2 left this trip).

  Pip   ( =^.^= )
  Mabel ( =^.^= )

  Haul: 0. Totals: Pip 0, Mabel 0
  Dish: apple x3, nut, pea
  Next: berry, nut, pea, seed x2
  Spill risk: left safe, right safe
Pip, your pick? (FOOD left, FOOD right, home)
> apple left
Pip tucks the apple in on the left.
Mabel tucks the apple in on the left.

  Pip   (apple =^.^= )
  Mabel (apple =^.^= )

  Haul: 1. Totals: Pip 0, Mabel 0
  Dish: apple, nut, pea
  Next: berry, nut, pea, seed x2
  Spill risk: left safe, right safe
Pip, your pick? (FOOD left, FOOD right, home)
> apple left
Pip tucks the apple in on the left.
Mabel tucks the nut in on the right.

--- Trip 1 of 2, dish 2 of 6 ---
Mabel tucks the nut in on the left.

  Pip   (apple apple =^.^= )
  Mabel       (? nut =^.^= nut)

  Haul: 3. Totals: Pip 0, Mabel 0
  Dish: berry, pea, seed x2
  Next: apple x2, corn, nut, seed
  Spill risk: left 1 in 6, right safe
Pip, your pick? (FOOD left, FOOD right, home)
> home
Pip scurries home.
Mabel tucks the berry in on the right.

--- Trip 1 of 2, dish 3 of 6 ---
Mabel tucks the nut in on the left.
Mabel tucks the apple in on the right.

--- Trip 1 of 2, dish 4 of 6 ---
Mabel tucks the berry in on the left.
Mabel tucks the berry in on the left.
  Mabel's cheeks wobble: a roll of 5 against a strain of 1. They hold.

--- Trip 1 of 2, dish 5 of 6 ---
Mabel tucks the berry in on the right.
  Mabel's cheeks wobble: a roll of 6 against a strain of 1. They hold.
Mabel scurries home.

--- Trip 1 of 2, at the burrows ---

  (apple apple =^o^= )
  Unloaded: nothing (0 points)
  Best score in reach: 3
Pip, unload which cheek? (left, right, FOOD, auto)
> auto
Pip unloads: L L
Mabel unloads: L L R R R L L R L

=== Scores after trip 1 ===
         total  trip
  Pip        3    +3  apple x2
  Mabel     15   +15  berry x3, apple, berry, nut x3, apple

--- Trip 2 of 2, dish 1 of 6 ---
Mabel tucks the berry in on the left.

  Pip        ( =^.^= )
  Mabel (berry =^.^= )

  Haul: 0. Totals: Pip 3, Mabel 15
  Dish: berry, nut, pea, seed
  Next: apple, berry, seed x3
  Spill risk: left safe, right safe
Pip, your pick? (FOOD left, FOOD right, home)
> undo
There's nothing to undo on this trip.
Pip, your pick? (FOOD left, FOOD right, home)
> berry left
Pip tucks the berry in on the left.
Mabel tucks the nut in on the right.

  Pip   (berry =^.^= )
  Mabel (berry =^.^= nut)

  Haul: 1. Totals: Pip 3, Mabel 15
  Dish: pea, seed
  Next: apple, berry, seed x3
  Spill risk: left safe, right safe
Pip, your pick? (FOOD left, FOOD right, home)
> undo
Pip takes back a move (2 left this trip).

  Pip        ( =^.^= )
  Mabel (berry =^.^= )

  Haul: 0. Totals: Pip 3, Mabel 15
  Dish: berry, nut, pea, seed
  Next: apple, berry, seed x3
  Spill risk: left safe, right safe
Pip, your pick? (FOOD left, FOOD right, home)
> home
Pip scurries home.
Mabel tucks the berry in on the right.

--- Trip 2 of 2, dish 2 of 6 ---
Mabel tucks the berry in on the left.
Mabel tucks the apple in on the right.

--- Trip 2 of 2, dish 3 of 6 ---
Mabel tucks the apple in on the left.
Mabel tucks the apple in on the right.

--- Trip 2 of 2, dish 4 of 6 ---
Mabel tucks the corn in on the left.
Mabel tucks the nut in on the right.

--- Trip 2 of 2, dish 5 of 6 ---
Mabel tucks the corn in on the left.
  Mabel's cheeks wobble: a roll of 1 against a strain of 1. Splutter!
  The corn pops out of Mabel's left cheek.
Mabel tucks the corn in on the left.
  Mabel's cheeks wobble: a roll of 4 against a strain of 1. They hold.

--- Trip 2 of 2, dish 6 of 6 ---
Mabel scurries home.

--- Trip 2 of 2, at the burrows ---
Mabel unloads: L L R L R R L L R

=== Scores after trip 2 ===
         total  trip
  Pip        3    +0  nothing
  Mabel     31   +16  corn x2, nut, apple x3, berry x3

Mabel wins, and sleeps on a full burrow all winter.
Hints: 0. Undos: 2.
