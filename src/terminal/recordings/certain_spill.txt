# A strain of 6 always spills, and open cheeks hide nothing.
$ tmp/main --hamsters 2 --humans 1 --trips 1 --seed 11 --open-cheeks
TWO FULL CHEEKS  (=^.^=)  seed 11
Runs of matching food score, but what goes in last comes out first.
Type a pick such as "corn left" or "cl", or help for the rules.
New to this? Try hint, undo and --rivals gentle.

--- Trip 1 of 1, dish 1 of 6 ---

  Pip   ( =^.^= )
  Mabel ( =^.^= )

  Haul: 0. Totals: Pip 0, Mabel 0
  Dish: apple, corn, nut x3
  Next: apple, corn x3, seed
  Spill risk: left safe, right safe
Pip, your pick? (FOOD left, FOOD right, home)
> apple left
Pip tucks the apple in on the left.
Mabel tucks the corn in on the left.

  Pip   (apple =^.^= )
  Mabel  (corn =^.^= )

  Haul: 1. Totals: Pip 0, Mabel 0
  Dish: nut x3
  Next: apple, corn x3, seed
  Spill risk: left safe, right safe
Pip, your pick? (FOOD left, FOOD right, home)
> nut left
Pip tucks the nut in on the left.
Mabel tucks the nut in on the left.

--- Trip 1 of 1, dish 2 of 6 ---
Mabel tucks the corn in on the right.

  Pip   (apple nut =^.^= )
  Mabel  (corn nut =^.^= corn)

  Haul: 2. Totals: Pip 0, Mabel 0
  Dish: apple, corn x2, seed
  Next: apple, berry, pea x2, seed
  Spill risk: left 1 in 6, right safe
Pip, your pick? (FOOD left, FOOD right, home)
> apple left
Pip tucks the apple in on the left.
  Pip's cheeks wobble: a roll of 5 against a strain of 1. They hold.
Mabel tucks the corn in on the right.

  Pip   (apple nut apple =o.o= )
  Mabel        (corn nut =^.^= corn corn)

  Haul: 3. Totals: Pip 0, Mabel 0
  Dish: corn, seed
  Next: apple, berry, pea x2, seed
  Spill risk: left 2 in 6, right safe
Pip, your pick? (FOOD left, FOOD right, home)
> corn left
Pip tucks the corn in on the left.
  Pip's cheeks wobble: a roll of 5 against a strain of 2. They hold.

--- Trip 1 of 1, dish 3 of 6 ---

  Pip   (apple nut apple corn =O.O= )
  Mabel             (corn nut =^.^= corn corn)

  Haul: 4. Totals: Pip 0, Mabel 0
  Dish: apple, berry, pea x2, seed
  Next: berry x2, nut x2, seed
  Spill risk: left 4 in 6, right 1 in 6
Pip, your pick? (FOOD left, FOOD right, home)
> apple left
Pip tucks the apple in on the left.
  Pip's cheeks wobble: a roll of 5 against a strain of 4. They hold.
Mabel tucks the berry in on the left.

  Pip   (apple nut apple corn apple =>.<= )
  Mabel             (corn nut berry =^.^= corn corn)

  Haul: 5. Totals: Pip 0, Mabel 0
  Dish: pea x2, seed
  Next: berry x2, nut x2, seed
  Spill risk: left 6 in 6, right 3 in 6
Pip, your pick? (FOOD left, FOOD right, home)
> pea left
Pip tucks the pea in on the left.
  Pip's cheeks wobble: a roll of 6 against a strain of 6. Splutter!
  The pea pops out of Pip's left cheek.
  The apple pops out of Pip's left cheek.
  The corn pops out of Pip's left cheek.
  The apple pops out of Pip's left cheek.
Mabel grabs the spilled corn, and tucks it in on the right!
Mabel tucks the seed in on the left.

--- Trip 1 of 1, dish 4 of 6 ---
Mabel remembers what Pip is saving, and smiles sweetly.
Mabel tucks the nut in on the right.

  Pip             (apple nut =^.^= )
  Mabel (corn nut berry seed =^.^= nut corn corn corn)

  Haul: 2. Totals: Pip 0, Mabel 0
  Dish: berry x2, nut, seed
  Next: apple, berry x2, pea x2
  Spill risk: left 1 in 6, right safe
Pip, your pick? (FOOD left, FOOD right, home)
> quit
You curl up for a nap, and leave the game unfinished.
