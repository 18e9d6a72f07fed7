# A name ignores case and spaces, and may be shortened. There is a space on each side of PEA.
$ tmp/main --hamsters 2 --humans 1 --trips 1 --seed 6 --rivals gentle
TWO FULL CHEEKS  (=^.^=)  seed 6
Runs of matching food score, but what goes in last comes out first.
Type a pick such as "corn left" or "cl", or help for the rules.
New to this? Try hint, undo and --rivals gentle.

--- Trip 1 of 1, dish 1 of 6 ---

  Pip   ( =^.^= )
  Mabel ( =^.^= )

  Haul: 0. Totals: Pip 0, Mabel 0
  Dish: apple, berry, corn, nut, seed
  Next: apple, corn, pea x2, seed
  Spill risk: left safe, right safe
Pip, your pick? (FOOD left, FOOD right, home)
> apple left
Pip tucks the apple in on the left.
Mabel tucks the berry in on the left.

  Pip   (apple =^.^= )
  Mabel (berry =^.^= )

  Haul: 1. Totals: Pip 0, Mabel 0
  Dish: corn, nut, seed
  Next: apple, corn, pea x2, seed
  Spill risk: left safe, right safe
Pip, your pick? (FOOD left, FOOD right, home)
> corn right
Pip tucks the corn in on the right.
Mabel tucks the nut in on the right.

--- Trip 1 of 1, dish 2 of 6 ---
Mabel tucks the apple in on the left.

  Pip     (apple =^.^= corn)
  Mabel (? apple =^.^= nut)

  Haul: 2. Totals: Pip 0, Mabel 0
  Dish: corn, pea x2, seed
  Next: berry x2, corn, pea, seed
  Spill risk: left safe, right safe
Pip, your pick? (FOOD left, FOOD right, home)
> corn left
Pip tucks the corn in on the left.
Mabel tucks the pea in on the right.

  Pip   (apple corn =^.^= corn)
  Mabel    (? apple =^.^= pea ?)

  Haul: 4. Totals: Pip 0, Mabel 0
  Dish: pea, seed
  Next: berry x2, corn, pea, seed
  Spill risk: left safe, right safe
Pip, your pick? (FOOD left, FOOD right, home)
> pea right
Pip tucks the pea in on the right.

--- Trip 1 of 1, dish 3 of 6 ---

  Pip   (apple corn =^.^= pea corn)
  Mabel    (? apple =^.^= pea ?)

  Haul: 5. Totals: Pip 0, Mabel 0
  Dish: berry x2, corn, pea, seed
  Next: apple, corn x2, nut, seed
  Spill risk: left safe, right safe
Pip, your pick? (FOOD left, FOOD right, home)
> corn left
Pip tucks the corn in on the left.
Mabel tucks the pea in on the left.

  Pip   (apple corn corn =^.^= pea corn)
  Mabel         (? ? pea =^.^= pea ?)

  Haul: 8. Totals: Pip 0, Mabel 0
  Dish: berry x2, seed
  Next: apple, corn x2, nut, seed
  Spill risk: left safe, right safe
Pip, your pick? (FOOD left, FOOD right, home)
> home
Pip scurries home.
Mabel tucks the berry in on the right.

--- Trip 1 of 1, dish 4 of 6 ---
Mabel tucks the apple in on the right.
Mabel tucks the corn in on the left.

--- Trip 1 of 1, dish 5 of 6 ---
Mabel tucks the apple in on the right.
  Mabel's cheeks wobble: a roll of 4 against a strain of 1. They hold.
Mabel scurries home.

--- Trip 1 of 1, at the burrows ---

  (apple corn corn =^o^= pea corn)
  Unloaded: nothing (0 points)
  Best score in reach: 8
Pip, unload which cheek? (left, right, FOOD, auto)
>  PEA 
Pip unloads: R

  (apple corn corn =^o^= corn)
  Unloaded: pea (1 point)
  Best score in reach: 8
Pip, unload which cheek? (left, right, FOOD, auto)
> co
Pip unloads: L L R

  (apple =^o^= )
  Unloaded: pea, corn x3 (7 points)
  Best score in reach: 8
Pip, unload which cheek? (left, right, FOOD, auto)
> a
Pip unloads: L
Mabel unloads: L L L R R L R R R

=== Scores after trip 1 ===
         total  trip
  Pip        8    +8  pea, corn x3, apple
  Mabel     13   +13  corn, pea, apple x3, berry x2, pea, nut

Mabel wins, and sleeps on a full burrow all winter.
