# A name carries on a run, and one undo takes it back.
$ tmp/main --hamsters 2 --humans 1 --trips 1 --seed 3 --rivals gentle
TWO FULL CHEEKS  (=^.^=)  seed 3
Runs of matching food score, but what goes in last comes out first.
Type a pick such as "corn left" or "cl", or help for the rules.
New to this? Try hint, undo and --rivals gentle.

--- Trip 1 of 1, dish 1 of 6 ---

  Pip   ( =^.^= )
  Mabel ( =^.^= )

  Haul: 0. Totals: Pip 0, Mabel 0
  Dish: apple, corn, nut, pea, seed
  Next: apple, corn, nut x2, seed
  Spill risk: left safe, right safe
Pip, your pick? (FOOD left, FOOD right, home)
> apple left
Pip tucks the apple in on the left.
Mabel tucks the corn in on the left.

  Pip   (apple =^.^= )
  Mabel  (corn =^.^= )

  Haul: 1. Totals: Pip 0, Mabel 0
  Dish: nut, pea, seed
  Next: apple, corn, nut x2, seed
  Spill risk: left safe, right safe
Pip, your pick? (FOOD left, FOOD right, home)
> nut right
Pip tucks the nut in on the right.
Mabel tucks the pea in on the right.

--- Trip 1 of 1, dish 2 of 6 ---
Mabel tucks the corn in on the left.

  Pip    (apple =^.^= nut)
  Mabel (? corn =^.^= pea)

  Haul: 2. Totals: Pip 0, Mabel 0
  Dish: apple, nut x2, seed
  Next: berry x3, corn, nut
  Spill risk: left safe, right safe
Pip, your pick? (FOOD left, FOOD right, home)
> apple left
Pip tucks the apple in on the left.
Mabel tucks the nut in on the right.

  Pip   (apple apple =^.^= nut)
  Mabel      (? corn =^.^= nut ?)

  Haul: 4. Totals: Pip 0, Mabel 0
  Dish: nut, seed
  Next: berry x3, corn, nut
  Spill risk: left safe, right safe
Pip, your pick? (FOOD left, FOOD right, home)
> nut right
Pip tucks the nut in on the right.

--- Trip 1 of 1, dish 3 of 6 ---

  Pip   (apple apple =^.^= nut nut)
  Mabel      (? corn =^.^= nut ?)

  Haul: 6. Totals: Pip 0, Mabel 0
  Dish: berry x3, corn, nut
  Next: apple, berry x2, pea x2
  Spill risk: left safe, right safe
Pip, your pick? (FOOD left, FOOD right, home)
> nut left
Pip tucks the nut in on the left.
Mabel tucks the corn in on the left.

  Pip   (apple apple nut =^.^= nut nut)
  Mabel        (? ? corn =^.^= nut ?)

  Haul: 9. Totals: Pip 0, Mabel 0
  Dish: berry x3
  Next: apple, berry x2, pea x2
  Spill risk: left safe, right safe
Pip, your pick? (FOOD left, FOOD right, home)
> home
Pip scurries home.
Mabel tucks the berry in on the right.

--- Trip 1 of 1, dish 4 of 6 ---
Mabel tucks the berry in on the left.
Mabel tucks the berry in on the right.

--- Trip 1 of 1, dish 5 of 6 ---
Mabel tucks the nut in on the left.
  Mabel's cheeks wobble: a roll of 3 against a strain of 1. They hold.
Mabel scurries home.

--- Trip 1 of 1, at the burrows ---

  (apple apple nut =^o^= nut nut)
  Unloaded: nothing (0 points)
  Best score in reach: 9
Pip, unload which cheek? (left, right, FOOD, auto)
> right
Pip unloads: R

  (apple apple nut =^o^= nut)
  Unloaded: nut (1 point)
  Best score in reach: 9
Pip, unload which cheek? (left, right, FOOD, auto)
> nut
Pip unloads: L R

  (apple apple =^o^= )
  Unloaded: nut x3 (6 points)
  Best score in reach: 9
Pip, unload which cheek? (left, right, FOOD, auto)
> undo
Pip takes back a move (2 left this trip).

  (apple apple nut =^o^= nut)
  Unloaded: nut (1 point)
  Best score in reach: 9
Pip, unload which cheek? (left, right, FOOD, auto)
> hint
Hint: left
Pip, unload which cheek? (left, right, FOOD, auto)
> n
Pip unloads: L R

  (apple apple =^o^= )
  Unloaded: nut x3 (6 points)
  Best score in reach: 9
Pip, unload which cheek? (left, right, FOOD, auto)
> auto
Pip unloads: L L
Mabel unloads: L L R R L L L R R

=== Scores after trip 1 ===
         total  trip
  Pip        9    +9  nut x3, apple x2
  Mabel     15   +15  nut, berry x3, corn x3, nut, pea

Mabel wins, and sleeps on a full burrow all winter.
Hints: 1. Undos: 1.
