# A name that ends a turn can be undone, but not one that scores the trip.
$ tmp/main --hamsters 2 --humans 2 --trips 2 --seed 4
TWO FULL CHEEKS  (=^.^=)  seed 4
Runs of matching food score, but what goes in last comes out first.
Type a pick such as "corn left" or "cl", or help for the rules.
New to this? Try hint, undo and --rivals gentle.

--- Trip 1 of 2, dish 1 of 6 ---

  Pip   ( =^.^= )
  Mabel ( =^.^= )

  Haul: 0. Totals: Pip 0, Mabel 0
  Dish: apple, berry x2, nut, pea
  Next: apple, berry, nut x2, pea
  Spill risk: left safe, right safe
Pip, your pick? (FOOD left, FOOD right, home)
> apple left
Pip tucks the apple in on the left.

  Pip   (apple =^.^= )
  Mabel      ( =^.^= )

  Haul: 0. Totals: Pip 0, Mabel 0
  Dish: berry x2, nut, pea
  Next: apple, berry, nut x2, pea
  Spill risk: left safe, right safe
Mabel, your pick? (FOOD left, FOOD right, home)
> berry left
Mabel tucks the berry in on the left.

  Pip   (apple =^.^= )
  Mabel (berry =^.^= )

  Haul: 1. Totals: Pip 0, Mabel 0
  Dish: berry, nut, pea
  Next: apple, berry, nut x2, pea
  Spill risk: left safe, right safe
Pip, your pick? (FOOD left, FOOD right, home)
> berry right
Pip tucks the berry in on the right.

  Pip   (apple =^.^= berry)
  Mabel (berry =^.^= )

  Haul: 1. Totals: Pip 0, Mabel 0
  Dish: nut, pea
  Next: apple, berry, nut x2, pea
  Spill risk: left safe, right safe
Mabel, your pick? (FOOD left, FOOD right, home)
> home
Mabel scurries home.

--- Trip 1 of 2, dish 2 of 6 ---

  Pip   (apple =^.^= berry)
  Mabel (berry =-.-= )  at home

  Haul: 2. Totals: Pip 0, Mabel 0
  Dish: apple, berry, nut x2, pea
  Next: apple, berry, corn x3
  Spill risk: left safe, right safe
Pip, your pick? (FOOD left, FOOD right, home)
> home
Pip scurries home.

--- Trip 1 of 2, at the burrows ---

  (apple =^o^= berry)
  Unloaded: nothing (0 points)
  Best score in reach: 2
Pip, unload which cheek? (left, right, FOOD, auto)
> apple
Pip unloads: L

  ( =^o^= berry)
  Unloaded: apple (1 point)
  Best score in reach: 2
Pip, unload which cheek? (left, right, FOOD, auto)
> berry
Pip unloads: R

  (berry =^o^= )
  Unloaded: nothing (0 points)
  Best score in reach: 1
Mabel, unload which cheek? (left, right, FOOD, auto)
> undo
Pip takes back a move (2 left this trip).

  ( =^o^= berry)
  Unloaded: apple (1 point)
  Best score in reach: 2
Pip, unload which cheek? (left, right, FOOD, auto)
> berry
Pip unloads: R

  (berry =^o^= )
  Unloaded: nothing (0 points)
  Best score in reach: 1
Mabel, unload which cheek? (left, right, FOOD, auto)
> berry
Mabel unloads: L

=== Scores after trip 1 ===
         total  trip
  Pip        2    +2  apple, berry
  Mabel      1    +1  berry

--- Trip 2 of 2, dish 1 of 6 ---

  Pip   ( =^.^= )
  Mabel ( =^.^= )

  Haul: 0. Totals: Pip 2, Mabel 1
  Dish: apple, berry, corn, pea x2
  Next: apple x2, nut x2, seed
  Spill risk: left safe, right safe
Mabel, your pick? (FOOD left, FOOD right, home)
> undo
There's nothing to undo on this trip.
Mabel, your pick? (FOOD left, FOOD right, home)
> quit
You curl up for a nap, and leave the game unfinished.
