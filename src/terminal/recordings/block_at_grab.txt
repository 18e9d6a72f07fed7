# A hint grabs the spilled morsel that the next picker needs.
$ tmp/main --hamsters 3 --humans 3 --trips 1 --seed 471
TWO FULL CHEEKS  (=^.^=)  seed 471
Runs of matching food score, but what goes in last comes out first.
Type a pick such as "corn left" or "cl", or help for the rules.
New to this? Try hint, undo and --rivals gentle.

--- Trip 1 of 1, dish 1 of 6 ---

  Pip   ( =^.^= )
  Mabel ( =^.^= )
  Gus   ( =^.^= )

  Haul: 0. Totals: Pip 0, Mabel 0, Gus 0
  Dish: apple, berry, corn, nut x2, pea x2
  Next: apple x3, berry x2, corn, pea
  Spill risk: left safe, right safe
Pip, your pick? (FOOD left, FOOD right, home)
> al
Pip tucks the apple in on the left.

  Pip   (apple =^.^= )
  Mabel      ( =^.^= )
  Gus        ( =^.^= )

  Haul: 0. Totals: Pip 0, Mabel 0, Gus 0
  Dish: berry, corn, nut x2, pea x2
  Next: apple x3, berry x2, corn, pea
  Spill risk: left safe, right safe
Mabel, your pick? (FOOD left, FOOD right, home)
> bl
Mabel tucks the berry in on the left.

  Pip   (apple =^.^= )
  Mabel (berry =^.^= )
  Gus        ( =^.^= )

  Haul: 0. Totals: Pip 0, Mabel 0, Gus 0
  Dish: corn, nut x2, pea x2
  Next: apple x3, berry x2, corn, pea
  Spill risk: left safe, right safe
Gus, your pick? (FOOD left, FOOD right, home)
> cl
Gus tucks the corn in on the left.

  Pip   (apple =^.^= )
  Mabel (berry =^.^= )
  Gus    (corn =^.^= )

  Haul: 1. Totals: Pip 0, Mabel 0, Gus 0
  Dish: nut x2, pea x2
  Next: apple x3, berry x2, corn, pea
  Spill risk: left safe, right safe
Pip, your pick? (FOOD left, FOOD right, home)
> pl
Pip tucks the pea in on the left.

  Pip   (? pea =^.^= )
  Mabel (berry =^.^= )
  Gus    (corn =^.^= )

  Haul: 1. Totals: Pip 0, Mabel 0, Gus 0
  Dish: nut x2, pea
  Next: apple x3, berry x2, corn, pea
  Spill risk: left safe, right safe
Mabel, your pick? (FOOD left, FOOD right, home)
> pl
Mabel tucks the pea in on the left.

  Pip   (? pea =^.^= )
  Mabel (? pea =^.^= )
  Gus    (corn =^.^= )

  Haul: 1. Totals: Pip 0, Mabel 0, Gus 0
  Dish: nut x2
  Next: apple x3, berry x2, corn, pea
  Spill risk: left safe, right safe
Gus, your pick? (FOOD left, FOOD right, home)
> nl
Gus tucks the nut in on the left.

--- Trip 1 of 1, dish 2 of 6 ---

  Pip       (? pea =^.^= )
  Mabel (berry pea =^.^= )
  Gus       (? nut =^.^= )

  Haul: 2. Totals: Pip 0, Mabel 0, Gus 0
  Dish: apple x3, berry x2, corn, pea
  Next: apple, berry, corn, pea x3, seed
  Spill risk: left 1 in 6, right safe
Mabel, your pick? (FOOD left, FOOD right, home)
> br
Mabel tucks the berry in on the right.

  Pip      (? pea =^.^= )
  Mabel    (? pea =^.^= berry)
  Gus   (corn nut =^.^= )

  Haul: 2. Totals: Pip 0, Mabel 0, Gus 0
  Dish: apple x3, berry, corn, pea
  Next: apple, berry, corn, pea x3, seed
  Spill risk: left 1 in 6, right safe
Gus, your pick? (FOOD left, FOOD right, home)
> al
Gus tucks the apple in on the left.
  Gus's cheeks wobble: a roll of 3 against a strain of 1. They hold.

  Pip   (apple pea =^.^= )
  Mabel     (? pea =^.^= berry)
  Gus   (? ? apple =o.o= )

  Haul: 2. Totals: Pip 0, Mabel 0, Gus 0
  Dish: apple x2, berry, corn, pea
  Next: apple, berry, corn, pea x3, seed
  Spill risk: left 1 in 6, right safe
Pip, your pick? (FOOD left, FOOD right, home)
> ar
Pip tucks the apple in on the right.

  Pip       (? pea =^.^= apple)
  Mabel (berry pea =^.^= berry)
  Gus   (? ? apple =o.o= )

  Haul: 4. Totals: Pip 0, Mabel 0, Gus 0
  Dish: apple, berry, corn, pea
  Next: apple, berry, corn, pea x3, seed
  Spill risk: left safe, right safe
Mabel, your pick? (FOOD left, FOOD right, home)
> br
Mabel tucks the berry in on the right.

  Pip            (? pea =^.^= apple)
  Mabel          (? pea =^.^= berry ?)
  Gus   (corn nut apple =o.o= )

  Haul: 3. Totals: Pip 0, Mabel 0, Gus 0
  Dish: apple, corn, pea
  Next: apple, berry, corn, pea x3, seed
  Spill risk: left 2 in 6, right safe
Gus, your pick? (FOOD left, FOOD right, home)
> al
Gus tucks the apple in on the left.
  Gus's cheeks wobble: a roll of 2 against a strain of 2. Splutter!
  The apple pops out of Gus's left cheek.
  The apple pops out of Gus's left cheek.

  Pip   (apple pea =^.^= apple)
  Mabel     (? pea =^.^= berry ?)
  Gus       (? nut =^.^= )

  Haul: 4. Totals: Pip 0, Mabel 0, Gus 0
  Dish: apple x2, corn, pea
  Next: apple, berry, corn, pea x3, seed
  Spilled: apple x2
Pip, grab one for free? (FOOD left, FOOD right, pass)
> ar
Pip grabs the spilled apple, and tucks it in on the right!

  Pip       (? pea =^.^= apple ?)
  Mabel (berry pea =^.^= berry berry)
  Gus       (? nut =^.^= )

  Haul: 7. Totals: Pip 0, Mabel 0, Gus 0
  Dish: apple, corn, pea
  Next: apple, berry, corn, pea x3, seed
  Spilled: apple
Mabel, grab one for free? (FOOD left, FOOD right, pass)
> hint
Hint: apple left (haul 7 to 8), to block Pip
Mabel, grab one for free? (FOOD left, FOOD right, pass)
> quit
You curl up for a nap, and leave the game unfinished.
