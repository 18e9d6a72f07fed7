# Undos go further back, until none are left.
$ tmp/main --hamsters 3 --humans 1 --trips 3 --seed 12
TWO FULL CHEEKS  (=^.^=)  seed 12
Runs of matching food score, but what goes in last comes out first.
Type a pick such as "corn left" or "cl", or help for the rules.
New to this? Try hint, undo and --rivals gentle.

--- Trip 1 of 3, dish 1 of 6 ---

  Pip   ( =^.^= )
  Mabel ( =^.^= )
  Gus   ( =^.^= )

  Haul: 0. Totals: Pip 0, Mabel 0, Gus 0
  Dish: apple, berry, corn, nut x2, seed x2
  Next: apple, berry, corn, nut x2, pea, seed
  Spill risk: left safe, right safe
Pip, your pick? (FOOD left, FOOD right, home)
> undo
There's nothing to undo on this trip.
Pip, your pick? (FOOD left, FOOD right, home)
> apple left
Pip tucks the apple in on the left.
Mabel tucks the nut in on the left.
Gus tucks the nut in on the left.

  Pip   (apple =^.^= )
  Mabel   (nut =^.^= )
  Gus     (nut =^.^= )

  Haul: 1. Totals: Pip 0, Mabel 0, Gus 0
  Dish: berry, corn, seed x2
  Next: apple, berry, corn, nut x2, pea, seed
  Spill risk: left safe, right safe
Pip, your pick? (FOOD left, FOOD right, home)
> corn left
Pip tucks the corn in on the left.
Mabel tucks the berry in on the left.
Gus tucks the seed in on the left.

--- Trip 1 of 3, dish 2 of 6 ---
Mabel remembers what Pip is saving, and smiles sweetly.
Mabel tucks the corn in on the right.
Gus tucks the nut in on the right.

  Pip   (apple corn =^.^= )
  Mabel    (? berry =^.^= corn)
  Gus       (? seed =^.^= nut)

  Haul: 2. Totals: Pip 0, Mabel 0, Gus 0
  Dish: apple, berry, nut, pea, seed
  Next: apple, berry x3, corn x2, seed
  Spill risk: left 1 in 6, right safe
Pip, your pick? (FOOD left, FOOD right, home)
> undo
Pip takes back a move (2 left this trip).

--- Trip 1 of 3, dish 1 of 6 ---

  Pip   (apple =^.^= )
  Mabel   (nut =^.^= )
  Gus     (nut =^.^= )

  Haul: 1. Totals: Pip 0, Mabel 0, Gus 0
  Dish: berry, corn, seed x2
  Next: apple, berry, corn, nut x2, pea, seed
  Spill risk: left safe, right safe
Pip, your pick? (FOOD left, FOOD right, home)
> undo
Pip takes back a move (1 left this trip).

  Pip   ( =^.^= )
  Mabel ( =^.^= )
  Gus   ( =^.^= )

  Haul: 0. Totals: Pip 0, Mabel 0, Gus 0
  Dish: apple, berry, corn, nut x2, seed x2
  Next: apple, berry, corn, nut x2, pea, seed
  Spill risk: left safe, right safe
Pip, your pick? (FOOD left, FOOD right, home)
> undo
There's nothing to undo on this trip.
Pip, your pick? (FOOD left, FOOD right, home)
> seed right
Pip tucks the seed in on the right.
Mabel remembers what Pip is saving, and smiles sweetly.
Mabel tucks the seed in on the left.
Gus tucks the nut in on the left.

  Pip       ( =^.^= seed)
  Mabel (seed =^.^= )
  Gus    (nut =^.^= )

  Haul: 1. Totals: Pip 0, Mabel 0, Gus 0
  Dish: apple, berry, corn, nut
  Next: apple, berry, corn, nut x2, pea, seed
  Spill risk: left safe, right safe
Pip, your pick? (FOOD left, FOOD right, home)
> undo
Pip takes back a move (0 left this trip).

  Pip   ( =^.^= )
  Mabel ( =^.^= )
  Gus   ( =^.^= )

  Haul: 0. Totals: Pip 0, Mabel 0, Gus 0
  Dish: apple, berry, corn, nut x2, seed x2
  Next: apple, berry, corn, nut x2, pea, seed
  Spill risk: left safe, right safe
Pip, your pick? (FOOD left, FOOD right, home)
> nut left
Pip tucks the nut in on the left.
Mabel tucks the nut in on the left.
Gus tucks the seed in on the left.

  Pip    (nut =^.^= )
  Mabel  (nut =^.^= )
  Gus   (seed =^.^= )

  Haul: 1. Totals: Pip 0, Mabel 0, Gus 0
  Dish: apple, berry, corn, seed
  Next: apple, berry, corn, nut x2, pea, seed
  Spill risk: left safe, right safe
Pip, your pick? (FOOD left, FOOD right, home)
> undo
No undos are left on this trip.
Pip, your pick? (FOOD left, FOOD right, home)
> quit
You curl up for a nap, and leave the game unfinished.
