# One person takes back another's move.
$ tmp/main --hamsters 2 --humans 2 --trips 1 --seed 4
TWO FULL CHEEKS  (=^.^=)  seed 4
Runs of matching food score, but what goes in last comes out first.
Type a pick such as "corn left" or "cl", or help for the rules.
New to this? Try hint, undo and --rivals gentle.

--- Trip 1 of 1, dish 1 of 6 ---

  Pip   ( =^.^= )
  Mabel ( =^.^= )

  Haul: 0. Totals: Pip 0, Mabel 0
  Dish: apple, berry x2, nut, pea
  Next: apple, berry, nut x2, pea
  Spill risk: left safe, right safe
Pip, your pick? (FOOD left, FOOD right, home)
> apple left
Pip tucks the apple in on the left.

  Pip   (apple =^.^= )
  Mabel      ( =^.^= )

  Haul: 0. Totals: Pip 0, Mabel 0
  Dish: berry x2, nut, pea
  Next: apple, berry, nut x2, pea
  Spill risk: left safe, right safe
Mabel, your pick? (FOOD left, FOOD right, home)
> berry left
Mabel tucks the berry in on the left.

  Pip   (apple =^.^= )
  Mabel (berry =^.^= )

  Haul: 1. Totals: Pip 0, Mabel 0
  Dish: berry, nut, pea
  Next: apple, berry, nut x2, pea
  Spill risk: left safe, right safe
Pip, your pick? (FOOD left, FOOD right, home)
> berry left
Pip tucks the berry in on the left.

  Pip   (? berry =^.^= )
  Mabel   (berry =^.^= )

  Haul: 1. Totals: Pip 0, Mabel 0
  Dish: nut, pea
  Next: apple, berry, nut x2, pea
  Spill risk: left safe, right safe
Mabel, your pick? (FOOD left, FOOD right, home)
> nut left
Mabel tucks the nut in on the left.

--- Trip 1 of 1, dish 2 of 6 ---

  Pip     (? berry =^.^= )
  Mabel (berry nut =^.^= )

  Haul: 2. Totals: Pip 0, Mabel 0
  Dish: apple, berry, nut x2, pea
  Next: apple, berry, corn x3
  Spill risk: left 1 in 6, right safe
Mabel, your pick? (FOOD left, FOOD right, home)
> apple left
Mabel tucks the apple in on the left.
  Mabel's cheeks wobble: a roll of 1 against a strain of 1. Splutter!
  The apple pops out of Mabel's left cheek.

  Pip   (apple berry =^.^= )
  Mabel       (? nut =^.^= )

  Haul: 2. Totals: Pip 0, Mabel 0
  Dish: apple, berry, nut x2, pea
  Next: apple, berry, corn x3
  Spilled: apple
Pip, grab one for free? (FOOD left, FOOD right, pass)
> hint
Hint: apple right (haul 2 to 4)
Pip, grab one for free? (FOOD left, FOOD right, pass)
> undo
Mabel takes back a move (2 left this trip).

  Pip     (? berry =^.^= )
  Mabel (berry nut =^.^= )

  Haul: 2. Totals: Pip 0, Mabel 0
  Dish: apple, berry, nut x2, pea
  Next: apple, berry, corn x3
  Spill risk: left 1 in 6, right safe
Mabel, your pick? (FOOD left, FOOD right, home)
> quit
You curl up for a nap, and leave the game unfinished.
