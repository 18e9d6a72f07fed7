# A name unloads the left cheek and then the right.
$ tmp/main --hamsters 2 --humans 1 --trips 1 --seed 3
TWO FULL CHEEKS  (=^.^=)  seed 3
Runs of matching food score, but what goes in last comes out first.
Type a pick such as "corn left" or "cl", or help for the rules.
New to this? Try hint, undo and --rivals gentle.

--- Trip 1 of 1, dish 1 of 6 ---

  Pip   ( =^.^= )
  Mabel ( =^.^= )

  Haul: 0. Totals: Pip 0, Mabel 0
  Dish: apple, corn, nut, pea, seed
  Next: apple, corn, nut x2, seed
  Spill risk: left safe, right safe
Pip, your pick? (FOOD left, FOOD right, home)
> apple left
Pip tucks the apple in on the left.
Mabel tucks the nut in on the left.

  Pip   (apple =^.^= )
  Mabel   (nut =^.^= )

  Haul: 1. Totals: Pip 0, Mabel 0
  Dish: corn, pea, seed
  Next: apple, corn, nut x2, seed
  Spill risk: left safe, right safe
Pip, your pick? (FOOD left, FOOD right, home)
> corn right
Pip tucks the corn in on the right.
Mabel tucks the seed in on the left.

--- Trip 1 of 1, dish 2 of 6 ---
Mabel tucks the nut in on the right.

  Pip    (apple =^.^= corn)
  Mabel (? seed =^.^= nut)

  Haul: 2. Totals: Pip 0, Mabel 0
  Dish: apple, corn, nut, seed
  Next: berry x3, corn, nut
  Spill risk: left safe, right safe
Pip, your pick? (FOOD left, FOOD right, home)
> apple left
Pip tucks the apple in on the left.
Mabel tucks the nut in on the right.

  Pip   (apple apple =^.^= corn)
  Mabel      (? seed =^.^= nut ?)

  Haul: 4. Totals: Pip 0, Mabel 0
  Dish: corn, seed
  Next: berry x3, corn, nut
  Spill risk: left safe, right safe
Pip, your pick? (FOOD left, FOOD right, home)
> corn right
Pip tucks the corn in on the right.

--- Trip 1 of 1, dish 3 of 6 ---

  Pip   (apple apple =^.^= corn corn)
  Mabel      (? seed =^.^= nut ?)

  Haul: 6. Totals: Pip 0, Mabel 0
  Dish: berry x3, corn, nut
  Next: apple, berry x2, pea x2
  Spill risk: left safe, right safe
Pip, your pick? (FOOD left, FOOD right, home)
> corn left
Pip tucks the corn in on the left.
Mabel tucks the nut in on the right.

  Pip   (apple apple corn =^.^= corn corn)
  Mabel           (? seed =^.^= nut ? ?)

  Haul: 9. Totals: Pip 0, Mabel 0
  Dish: berry x3
  Next: apple, berry x2, pea x2
  Spill risk: left safe, right safe
Pip, your pick? (FOOD left, FOOD right, home)
> home
Pip scurries home.
Mabel tucks the berry in on the left.

--- Trip 1 of 1, dish 4 of 6 ---
Mabel tucks the berry in on the left.
Mabel tucks the berry in on the left.
  Mabel's cheeks wobble: a roll of 3 against a strain of 1. They hold.

--- Trip 1 of 1, dish 5 of 6 ---
Mabel tucks the nut in on the right.
  Mabel's cheeks wobble: a roll of 1 against a strain of 1. Splutter!
  The berry pops out of Mabel's left cheek.
Mabel tucks the berry in on the left.
  Mabel's cheeks wobble: a roll of 6 against a strain of 1. They hold.

--- Trip 1 of 1, dish 6 of 6 ---
Mabel tucks the seed in on the right.
  Mabel's cheeks wobble: a roll of 5 against a strain of 2. They hold.
Mabel scurries home.

--- Trip 1 of 1, at the burrows ---

  (apple apple corn =^o^= corn corn)
  Unloaded: nothing (0 points)
  Best score in reach: 9
Pip, unload which cheek? (left, right, FOOD, auto)
> corn
Pip unloads: L R R

  (apple apple =^o^= )
  Unloaded: corn x3 (6 points)
  Best score in reach: 9
Pip, unload which cheek? (left, right, FOOD, auto)
> apple
Pip unloads: L L
Mabel unloads: L L L L R L R R R R

=== Scores after trip 1 ===
         total  trip
  Pip        9    +9  corn x3, apple x2
  Mabel     24   +24  berry x3, seed x2, nut x5

Mabel wins, and sleeps on a full burrow all winter.
