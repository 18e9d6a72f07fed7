# Hints show the haul, and whom a move would block.
$ tmp/main --hamsters 2 --humans 1 --trips 1 --seed 5 --rivals sharp
TWO FULL CHEEKS  (=^.^=)  seed 5
Runs of matching food score, but what goes in last comes out first.
Type a pick such as "corn left" or "cl", or help for the rules.
New to this? Try hint, undo and --rivals gentle.

--- Trip 1 of 1, dish 1 of 6 ---

  Pip   ( =^.^= )
  Mabel ( =^.^= )

  Haul: 0. Totals: Pip 0, Mabel 0
  Dish: berry, corn, pea, seed x2
  Next: apple, corn x2, nut, pea
  Spill risk: left safe, right safe
Pip, your pick? (FOOD left, FOOD right, home)
> hint
Hint: corn left (haul 0 to 1)
Pip, your pick? (FOOD left, FOOD right, home)
> corn left
Pip tucks the corn in on the left.
Mabel tucks the seed in on the left.

  Pip   (corn =^.^= )
  Mabel (seed =^.^= )

  Haul: 1. Totals: Pip 0, Mabel 0
  Dish: berry, pea, seed
  Next: apple, corn x2, nut, pea
  Spill risk: left safe, right safe
Pip, your pick? (FOOD left, FOOD right, home)
> HINT
Hint: seed left (haul 1 to 2), to block Mabel
Pip, your pick? (FOOD left, FOOD right, home)
> seed left
Pip tucks the seed in on the left.
Mabel tucks the pea in on the left.

--- Trip 1 of 1, dish 2 of 6 ---
Mabel tucks the corn in on the right.

  Pip   (corn seed =^.^= )
  Mabel     (? pea =^.^= corn)

  Haul: 2. Totals: Pip 0, Mabel 0
  Dish: apple, corn, nut, pea
  Next: berry, corn, nut, pea, seed
  Spill risk: left 1 in 6, right safe
Pip, your pick? (FOOD left, FOOD right, home)
> hint
Hint: corn right (haul 2 to 4)
Pip, your pick? (FOOD left, FOOD right, home)
> quit
You curl up for a nap, and leave the game unfinished.
