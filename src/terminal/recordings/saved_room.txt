# With a safe pick left, a hint passes to save room.
$ tmp/main --hamsters 2 --humans 2 --trips 1 --seed 291
TWO FULL CHEEKS  (=^.^=)  seed 291
Runs of matching food score, but what goes in last comes out first.
Type a pick such as "corn left" or "cl", or help for the rules.
New to this? Try hint, undo and --rivals gentle.

--- Trip 1 of 1, dish 1 of 6 ---

  Pip   ( =^.^= )
  Mabel ( =^.^= )

  Haul: 0. Totals: Pip 0, Mabel 0
  Dish: apple, berry, nut, pea x2
  Next: berry, nut x2, pea x2
  Spill risk: left safe, right safe
Pip, your pick? (FOOD left, FOOD right, home)
> nl
Pip tucks the nut in on the left.

  Pip   (nut =^.^= )
  Mabel    ( =^.^= )

  Haul: 0. Totals: Pip 0, Mabel 0
  Dish: apple, berry, pea x2
  Next: berry, nut x2, pea x2
  Spill risk: left safe, right safe
Mabel, your pick? (FOOD left, FOOD right, home)
> pl
Mabel tucks the pea in on the left.

  Pip   (nut =^.^= )
  Mabel (pea =^.^= )

  Haul: 1. Totals: Pip 0, Mabel 0
  Dish: apple, berry, pea
  Next: berry, nut x2, pea x2
  Spill risk: left safe, right safe
Pip, your pick? (FOOD left, FOOD right, home)
> pl
Pip tucks the pea in on the left.

  Pip   (? pea =^.^= )
  Mabel   (pea =^.^= )

  Haul: 1. Totals: Pip 0, Mabel 0
  Dish: apple, berry
  Next: berry, nut x2, pea x2
  Spill risk: left safe, right safe
Mabel, your pick? (FOOD left, FOOD right, home)
> bl
Mabel tucks the berry in on the left.

--- Trip 1 of 1, dish 2 of 6 ---

  Pip       (? pea =^.^= )
  Mabel (pea berry =^.^= )

  Haul: 2. Totals: Pip 0, Mabel 0
  Dish: berry, nut x2, pea x2
  Next: apple x2, corn, seed x2
  Spill risk: left 1 in 6, right safe
Mabel, your pick? (FOOD left, FOOD right, home)
> pr
Mabel tucks the pea in on the right.

  Pip   (nut pea =^.^= )
  Mabel (? berry =^.^= pea)

  Haul: 2. Totals: Pip 0, Mabel 0
  Dish: berry, nut x2, pea
  Next: apple x2, corn, seed x2
  Spill risk: left 1 in 6, right safe
Pip, your pick? (FOOD left, FOOD right, home)
> pl
Pip tucks the pea in on the left.
  Pip's cheeks wobble: a roll of 2 against a strain of 1. They hold.

  Pip     (? ? pea =o.o= )
  Mabel (pea berry =^.^= pea)

  Haul: 4. Totals: Pip 0, Mabel 0
  Dish: berry, nut x2
  Next: apple x2, corn, seed x2
  Spill risk: left safe, right safe
Mabel, your pick? (FOOD left, FOOD right, home)
> bl
Mabel tucks the berry in on the left.

  Pip   (nut pea pea =o.o= )
  Mabel   (? ? berry =^.^= pea)

  Haul: 4. Totals: Pip 0, Mabel 0
  Dish: nut x2
  Next: apple x2, corn, seed x2
  Spill risk: left 2 in 6, right safe
Pip, your pick? (FOOD left, FOOD right, home)
> nr
Pip tucks the nut in on the right.

--- Trip 1 of 1, dish 3 of 6 ---

  Pip   (nut pea pea =^.^= nut)
  Mabel   (? ? berry =^.^= pea)

  Haul: 6. Totals: Pip 0, Mabel 0
  Dish: apple x2, corn, seed x2
  Next: berry, corn x2, seed x2
  Spill risk: left 1 in 6, right safe
Pip, your pick? (FOOD left, FOOD right, home)
> cl
Pip tucks the corn in on the left.
  Pip's cheeks wobble: a roll of 1 against a strain of 1. Splutter!
  The corn pops out of Pip's left cheek.

  Pip           (? ? pea =^.^= nut)
  Mabel (pea berry berry =^.^= pea)

  Haul: 6. Totals: Pip 0, Mabel 0
  Dish: apple x2, corn, seed x2
  Next: berry, corn x2, seed x2
  Spilled: corn
Mabel, grab one for free? (FOOD left, FOOD right, pass)
> hint
Hint: pass
Mabel, grab one for free? (FOOD left, FOOD right, pass)
> quit
You curl up for a nap, and leave the game unfinished.
