# A hint keeps a block that's worth its risk.
$ tmp/main --hamsters 2 --humans 2 --trips 1 --seed 252
TWO FULL CHEEKS  (=^.^=)  seed 252
Runs of matching food score, but what goes in last comes out first.
Type a pick such as "corn left" or "cl", or help for the rules.
New to this? Try hint, undo and --rivals gentle.

--- Trip 1 of 1, dish 1 of 6 ---

  Pip   ( =^.^= )
  Mabel ( =^.^= )

  Haul: 0. Totals: Pip 0, Mabel 0
  Dish: apple x2, berry, corn x2
  Next: berry, corn, nut, pea x2
  Spill risk: left safe, right safe
Pip, your pick? (FOOD left, FOOD right, home)
> cl
Pip tucks the corn in on the left.

  Pip   (corn =^.^= )
  Mabel     ( =^.^= )

  Haul: 0. Totals: Pip 0, Mabel 0
  Dish: apple x2, berry, corn
  Next: berry, corn, nut, pea x2
  Spill risk: left safe, right safe
Mabel, your pick? (FOOD left, FOOD right, home)
> cl
Mabel tucks the corn in on the left.

  Pip   (corn =^.^= )
  Mabel (corn =^.^= )

  Haul: 1. Totals: Pip 0, Mabel 0
  Dish: apple x2, berry
  Next: berry, corn, nut, pea x2
  Spill risk: left safe, right safe
Pip, your pick? (FOOD left, FOOD right, home)
> bl
Pip tucks the berry in on the left.

  Pip   (? berry =^.^= )
  Mabel    (corn =^.^= )

  Haul: 1. Totals: Pip 0, Mabel 0
  Dish: apple x2
  Next: berry, corn, nut, pea x2
  Spill risk: left safe, right safe
Mabel, your pick? (FOOD left, FOOD right, home)
> al
Mabel tucks the apple in on the left.

--- Trip 1 of 1, dish 2 of 6 ---

  Pip      (? berry =^.^= )
  Mabel (corn apple =^.^= )

  Haul: 2. Totals: Pip 0, Mabel 0
  Dish: berry, corn, nut, pea x2
  Next: apple, berry, corn, nut, seed
  Spill risk: left 1 in 6, right safe
Mabel, your pick? (FOOD left, FOOD right, home)
> cr
Mabel tucks the corn in on the right.

  Pip   (corn berry =^.^= )
  Mabel    (? apple =^.^= corn)

  Haul: 2. Totals: Pip 0, Mabel 0
  Dish: berry, nut, pea x2
  Next: apple, berry, corn, nut, seed
  Spill risk: left 1 in 6, right safe
Pip, your pick? (FOOD left, FOOD right, home)
> bl
Pip tucks the berry in on the left.
  Pip's cheeks wobble: a roll of 2 against a strain of 1. They hold.

  Pip    (? ? berry =o.o= )
  Mabel (corn apple =^.^= corn)

  Haul: 4. Totals: Pip 0, Mabel 0
  Dish: nut, pea x2
  Next: apple, berry, corn, nut, seed
  Spill risk: left safe, right safe
Mabel, your pick? (FOOD left, FOOD right, home)
> nl
Mabel tucks the nut in on the left.

  Pip   (corn berry berry =o.o= )
  Mabel          (? ? nut =^.^= corn)

  Haul: 4. Totals: Pip 0, Mabel 0
  Dish: pea x2
  Next: apple, berry, corn, nut, seed
  Spill risk: left 2 in 6, right safe
Pip, your pick? (FOOD left, FOOD right, home)
> pr
Pip tucks the pea in on the right.

--- Trip 1 of 1, dish 3 of 6 ---

  Pip   (corn berry berry =^.^= pea)
  Mabel          (? ? nut =^.^= corn)

  Haul: 5. Totals: Pip 0, Mabel 0
  Dish: apple, berry, corn, nut, seed
  Next: apple x2, berry, pea, seed
  Spill risk: left 1 in 6, right safe
Pip, your pick? (FOOD left, FOOD right, home)
> bl
Pip tucks the berry in on the left.
  Pip's cheeks wobble: a roll of 5 against a strain of 1. They hold.

  Pip      (? ? ? berry =o.o= pea)
  Mabel (corn apple nut =^.^= corn)

  Haul: 5. Totals: Pip 0, Mabel 0
  Dish: apple, corn, nut, seed
  Next: apple x2, berry, pea, seed
  Spill risk: left 1 in 6, right safe
Mabel, your pick? (FOOD left, FOOD right, home)
> cr
Mabel tucks the corn in on the right.

  Pip   (corn berry berry berry =o.o= pea)
  Mabel                (? ? nut =^.^= corn ?)

  Haul: 8. Totals: Pip 0, Mabel 0
  Dish: apple, nut, seed
  Next: apple x2, berry, pea, seed
  Spill risk: left 3 in 6, right safe
Pip, your pick? (FOOD left, FOOD right, home)
> ar
Pip tucks the apple in on the right.

  Pip      (? ? ? berry =^.^= apple ?)
  Mabel (corn apple nut =^.^= corn corn)

  Haul: 8. Totals: Pip 0, Mabel 0
  Dish: nut, seed
  Next: apple x2, berry, pea, seed
  Spill risk: left safe, right safe
Mabel, your pick? (FOOD left, FOOD right, home)
> nl
Mabel tucks the nut in on the left.

--- Trip 1 of 1, dish 4 of 6 ---

  Pip          (? ? ? berry =^.^= apple ?)
  Mabel (corn apple nut nut =^.^= corn corn)

  Haul: 10. Totals: Pip 0, Mabel 0
  Dish: apple x2, berry, pea, seed
  Next: berry, corn, nut, pea, seed
  Spill risk: left 2 in 6, right safe
Mabel, your pick? (FOOD left, FOOD right, home)
> bl
Mabel tucks the berry in on the left.
  Mabel's cheeks wobble: a roll of 1 against a strain of 2. Splutter!
  The berry pops out of Mabel's left cheek.

  Pip   (corn berry berry berry =^.^= apple pea)
  Mabel              (? ? ? nut =^.^= corn ?)

  Haul: 9. Totals: Pip 0, Mabel 0
  Dish: apple x2, berry, pea, seed
  Next: berry, corn, nut, pea, seed
  Spilled: berry
Pip, grab one for free? (FOOD left, FOOD right, pass)
> br
Pip grabs the spilled berry, and tucks it in on the right!

  Pip   (corn berry berry berry =^.^= berry apple pea)
  Mabel              (? ? ? nut =^.^= corn ?)

  Haul: 13. Totals: Pip 0, Mabel 0
  Dish: apple x2, pea, seed
  Next: berry, corn, nut, pea, seed
  Spill risk: left 1 in 6, right safe
Pip, your pick? (FOOD left, FOOD right, home)
> al
Pip tucks the apple in on the left.
  Pip's cheeks wobble: a roll of 2 against a strain of 1. They hold.

  Pip        (? ? ? ? apple =o.o= berry ? ?)
  Mabel (corn apple nut nut =^.^= corn corn)

  Haul: 10. Totals: Pip 0, Mabel 0
  Dish: apple, pea, seed
  Next: berry, corn, nut, pea, seed
  Spill risk: left 2 in 6, right safe
Mabel, your pick? (FOOD left, FOOD right, home)
> ar
Mabel tucks the apple in on the right.

  Pip   (corn berry berry berry apple =o.o= berry apple pea)
  Mabel                    (? ? ? nut =^.^= apple ? ?)

  Haul: 14. Totals: Pip 0, Mabel 0
  Dish: pea, seed
  Next: berry, corn, nut, pea, seed
  Spill risk: left 3 in 6, right 1 in 6
Pip, your pick? (FOOD left, FOOD right, home)
> sr
Pip tucks the seed in on the right.
  Pip's cheeks wobble: a roll of 1 against a strain of 1. Splutter!
  The apple pops out of Pip's left cheek.

  Pip          (? ? ? berry =^.^= seed ? ? ?)
  Mabel (corn apple nut nut =^.^= apple corn corn)

  Haul: 12. Totals: Pip 0, Mabel 0
  Dish: apple, pea
  Next: berry, corn, nut, pea, seed
  Spilled: apple
Mabel, grab one for free? (FOOD left, FOOD right, pass)
> ar
Mabel grabs the spilled apple, and tucks it in on the right!

--- Trip 1 of 1, dish 5 of 6 ---

  Pip   (corn berry berry berry =^.^= seed berry apple pea)
  Mabel              (? ? ? nut =^.^= apple ? ? ?)

  Haul: 14. Totals: Pip 0, Mabel 0
  Dish: berry, corn, nut, pea, seed
  Next: nut x2, pea, seed x2
  Spill risk: left 1 in 6, right 1 in 6
Pip, your pick? (FOOD left, FOOD right, home)
> nr
Pip tucks the nut in on the right.
  Pip's cheeks wobble: a roll of 1 against a strain of 1. Splutter!
  The nut pops out of Pip's right cheek.

  Pip          (? ? ? berry =^.^= seed ? ? ?)
  Mabel (corn apple nut nut =^.^= apple apple corn corn)

  Haul: 15. Totals: Pip 0, Mabel 0
  Dish: berry, corn, nut, pea, seed
  Next: nut x2, pea, seed x2
  Spilled: nut
Mabel, grab one for free? (FOOD left, FOOD right, pass)
> nl
Mabel grabs the spilled nut, and tucks it in on the left!

  Pip              (? ? ? berry =^.^= seed ? ? ?)
  Mabel (corn apple nut nut nut =o.o= apple apple corn corn)

  Haul: 18. Totals: Pip 0, Mabel 0
  Dish: berry, corn, pea, seed
  Next: nut x2, pea, seed x2
  Spill risk: left 2 in 6, right 2 in 6
Mabel, your pick? (FOOD left, FOOD right, home)
> hint
Hint: berry left (haul 18 to 19), to block Pip
Mabel, your pick? (FOOD left, FOOD right, home)
> quit
You curl up for a nap, and leave the game unfinished.
