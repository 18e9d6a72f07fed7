# A hint doesn't pay for a safe block that would deny the rival nothing.
$ tmp/main --hamsters 2 --humans 2 --trips 1 --seed 14
TWO FULL CHEEKS  (=^.^=)  seed 14
Runs of matching food score, but what goes in last comes out first.
Type a pick such as "corn left" or "cl", or help for the rules.
New to this? Try hint, undo and --rivals gentle.

--- Trip 1 of 1, dish 1 of 6 ---

  Pip   ( =^.^= )
  Mabel ( =^.^= )

  Haul: 0. Totals: Pip 0, Mabel 0
  Dish: corn, nut, pea x2, seed
  Next: apple x3, berry, nut
  Spill risk: left safe, right safe
Pip, your pick? (FOOD left, FOOD right, home)
> nut left
Pip tucks the nut in on the left.

  Pip   (nut =^.^= )
  Mabel    ( =^.^= )

  Haul: 0. Totals: Pip 0, Mabel 0
  Dish: corn, pea x2, seed
  Next: apple x3, berry, nut
  Spill risk: left safe, right safe
Mabel, your pick? (FOOD left, FOOD right, home)
> pea left
Mabel tucks the pea in on the left.

  Pip   (nut =^.^= )
  Mabel (pea =^.^= )

  Haul: 1. Totals: Pip 0, Mabel 0
  Dish: corn, pea, seed
  Next: apple x3, berry, nut
  Spill risk: left safe, right safe
Pip, your pick? (FOOD left, FOOD right, home)
> pea left
Pip tucks the pea in on the left.

  Pip   (? pea =^.^= )
  Mabel   (pea =^.^= )

  Haul: 1. Totals: Pip 0, Mabel 0
  Dish: corn, seed
  Next: apple x3, berry, nut
  Spill risk: left safe, right safe
Mabel, your pick? (FOOD left, FOOD right, home)
> corn left
Mabel tucks the corn in on the left.

--- Trip 1 of 1, dish 2 of 6 ---

  Pip      (? pea =^.^= )
  Mabel (pea corn =^.^= )

  Haul: 2. Totals: Pip 0, Mabel 0
  Dish: apple x3, berry, nut
  Next: corn x2, pea, seed x2
  Spill risk: left 1 in 6, right safe
Mabel, your pick? (FOOD left, FOOD right, home)
> hint
Hint: apple right (haul 2 to 3)
Mabel, your pick? (FOOD left, FOOD right, home)
> quit
You curl up for a nap, and leave the game unfinished.
