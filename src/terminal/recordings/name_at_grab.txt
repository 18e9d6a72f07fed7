# A name alone doesn't grab.
$ tmp/main --hamsters 2 --humans 1 --trips 1 --seed 12
TWO FULL CHEEKS  (=^.^=)  seed 12
Runs of matching food score, but what goes in last comes out first.
Type a pick such as "corn left" or "cl", or help for the rules.
New to this? Try hint, undo and --rivals gentle.

--- Trip 1 of 1, dish 1 of 6 ---

  Pip   ( =^.^= )
  Mabel ( =^.^= )

  Haul: 0. Totals: Pip 0, Mabel 0
  Dish: corn x2, nut x2, seed
  Next: apple x2, corn, pea, seed
  Spill risk: left safe, right safe
Pip, your pick? (FOOD left, FOOD right, home)
> corn left
Pip tucks the corn in on the left.
Mabel tucks the corn in on the left.

  Pip   (corn =^.^= )
  Mabel (corn =^.^= )

  Haul: 1. Totals: Pip 0, Mabel 0
  Dish: nut x2, seed
  Next: apple x2, corn, pea, seed
  Spill risk: left safe, right safe
Pip, your pick? (FOOD left, FOOD right, home)
> nut right
Pip tucks the nut in on the right.
Mabel tucks the seed in on the left.

--- Trip 1 of 1, dish 2 of 6 ---
Mabel tucks the corn in on the right.

  Pip     (corn =^.^= nut)
  Mabel (? seed =^.^= corn)

  Haul: 2. Totals: Pip 0, Mabel 0
  Dish: apple x2, pea, seed
  Next: berry, nut, pea x3
  Spill risk: left safe, right safe
Pip, your pick? (FOOD left, FOOD right, home)
> apple left
Pip tucks the apple in on the left.
Mabel tucks the seed in on the left.

  Pip   (corn apple =^.^= nut)
  Mabel   (? ? seed =^.^= corn)

  Haul: 3. Totals: Pip 0, Mabel 0
  Dish: apple, pea
  Next: berry, nut, pea x3
  Spill risk: left safe, right safe
Pip, your pick? (FOOD left, FOOD right, home)
> apple right
Pip tucks the apple in on the right.

--- Trip 1 of 1, dish 3 of 6 ---

  Pip   (corn apple =^.^= apple nut)
  Mabel   (? ? seed =^.^= corn)

  Haul: 5. Totals: Pip 0, Mabel 0
  Dish: berry, nut, pea x3
  Next: berry x2, corn, pea, seed
  Spill risk: left safe, right safe
Pip, your pick? (FOOD left, FOOD right, home)
> berry left
Pip tucks the berry in on the left.
Mabel tucks the pea in on the left.
  Mabel's cheeks wobble: a roll of 1 against a strain of 1. Splutter!
  The pea pops out of Mabel's left cheek.

  Pip   (corn apple berry =^.^= apple nut)
  Mabel         (? ? seed =^.^= corn)

  Haul: 6. Totals: Pip 0, Mabel 0
  Dish: nut, pea x3
  Next: berry x2, corn, pea, seed
  Spilled: pea
Pip, grab one for free? (FOOD left, FOOD right, pass)
> nut
There's a spill. Name a spilled food and a cheek, or type pass.
Pip, grab one for free? (FOOD left, FOOD right, pass)
> pass

  Pip   (corn apple berry =^.^= apple nut)
  Mabel         (? ? seed =^.^= corn)

  Haul: 6. Totals: Pip 0, Mabel 0
  Dish: nut, pea x3
  Next: berry x2, corn, pea, seed
  Spill risk: left safe, right safe
Pip, your pick? (FOOD left, FOOD right, home)
> quit
You curl up for a nap, and leave the game unfinished.
