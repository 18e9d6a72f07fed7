# With no safe pick left, a hint takes a free morsel.
$ tmp/main --hamsters 2 --humans 2 --trips 1 --seed 52
TWO FULL CHEEKS  (=^.^=)  seed 52
Runs of matching food score, but what goes in last comes out first.
Type a pick such as "corn left" or "cl", or help for the rules.
New to this? Try hint, undo and --rivals gentle.

--- Trip 1 of 1, dish 1 of 6 ---

  Pip   ( =^.^= )
  Mabel ( =^.^= )

  Haul: 0. Totals: Pip 0, Mabel 0
  Dish: apple, corn, nut x3
  Next: apple, berry, pea x2, seed
  Spill risk: left safe, right safe
Pip, your pick? (FOOD left, FOOD right, home)
> nl
Pip tucks the nut in on the left.

  Pip   (nut =^.^= )
  Mabel    ( =^.^= )

  Haul: 0. Totals: Pip 0, Mabel 0
  Dish: apple, corn, nut x2
  Next: apple, berry, pea x2, seed
  Spill risk: left safe, right safe
Mabel, your pick? (FOOD left, FOOD right, home)
> al
Mabel tucks the apple in on the left.

  Pip     (nut =^.^= )
  Mabel (apple =^.^= )

  Haul: 1. Totals: Pip 0, Mabel 0
  Dish: corn, nut x2
  Next: apple, berry, pea x2, seed
  Spill risk: left safe, right safe
Pip, your pick? (FOOD left, FOOD right, home)
> nl
Pip tucks the nut in on the left.

  Pip   (? nut =^.^= )
  Mabel (apple =^.^= )

  Haul: 1. Totals: Pip 0, Mabel 0
  Dish: corn, nut
  Next: apple, berry, pea x2, seed
  Spill risk: left safe, right safe
Mabel, your pick? (FOOD left, FOOD right, home)
> cl
Mabel tucks the corn in on the left.

--- Trip 1 of 1, dish 2 of 6 ---

  Pip        (? nut =^.^= )
  Mabel (apple corn =^.^= )

  Haul: 2. Totals: Pip 0, Mabel 0
  Dish: apple, berry, pea x2, seed
  Next: corn, nut, seed x3
  Spill risk: left 1 in 6, right safe
Mabel, your pick? (FOOD left, FOOD right, home)
> ar
Mabel tucks the apple in on the right.

  Pip   (nut nut =^.^= )
  Mabel  (? corn =^.^= apple)

  Haul: 3. Totals: Pip 0, Mabel 0
  Dish: berry, pea x2, seed
  Next: corn, nut, seed x3
  Spill risk: left 1 in 6, right safe
Pip, your pick? (FOOD left, FOOD right, home)
> sr
Pip tucks the seed in on the right.

  Pip        (? nut =^.^= seed)
  Mabel (apple corn =^.^= apple)

  Haul: 4. Totals: Pip 0, Mabel 0
  Dish: berry, pea x2
  Next: corn, nut, seed x3
  Spill risk: left safe, right safe
Mabel, your pick? (FOOD left, FOOD right, home)
> bl
Mabel tucks the berry in on the left.

  Pip     (nut nut =^.^= seed)
  Mabel (? ? berry =^.^= apple)

  Haul: 4. Totals: Pip 0, Mabel 0
  Dish: pea x2
  Next: corn, nut, seed x3
  Spill risk: left safe, right safe
Pip, your pick? (FOOD left, FOOD right, home)
> pl
Pip tucks the pea in on the left.

--- Trip 1 of 1, dish 3 of 6 ---

  Pip   (nut nut pea =^.^= seed)
  Mabel   (? ? berry =^.^= apple)

  Haul: 5. Totals: Pip 0, Mabel 0
  Dish: corn, nut, seed x3
  Next: apple x2, berry, corn, pea
  Spill risk: left 1 in 6, right safe
Pip, your pick? (FOOD left, FOOD right, home)
> sr
Pip tucks the seed in on the right.

  Pip            (? ? pea =^.^= seed ?)
  Mabel (apple corn berry =^.^= apple)

  Haul: 5. Totals: Pip 0, Mabel 0
  Dish: corn, nut, seed x2
  Next: apple x2, berry, corn, pea
  Spill risk: left 1 in 6, right safe
Mabel, your pick? (FOOD left, FOOD right, home)
> sl
Mabel tucks the seed in on the left.
  Mabel's cheeks wobble: a roll of 3 against a strain of 1. They hold.

  Pip   (nut nut pea =^.^= seed seed)
  Mabel  (? ? ? seed =o.o= apple)

  Haul: 7. Totals: Pip 0, Mabel 0
  Dish: corn, nut, seed
  Next: apple x2, berry, corn, pea
  Spill risk: left safe, right safe
Pip, your pick? (FOOD left, FOOD right, home)
> sr
Pip tucks the seed in on the right.

  Pip                 (? ? pea =^.^= seed ? ?)
  Mabel (apple corn berry seed =o.o= apple)

  Haul: 6. Totals: Pip 0, Mabel 0
  Dish: corn, nut
  Next: apple x2, berry, corn, pea
  Spill risk: left 3 in 6, right safe
Mabel, your pick? (FOOD left, FOOD right, home)
> cr
Mabel tucks the corn in on the right.

--- Trip 1 of 1, dish 4 of 6 ---

  Pip                 (? ? pea =^.^= seed ? ?)
  Mabel (apple corn berry seed =^.^= corn apple)

  Haul: 8. Totals: Pip 0, Mabel 0
  Dish: apple x2, berry, corn, pea
  Next: apple, corn, pea x2, seed
  Spill risk: left 2 in 6, right safe
Mabel, your pick? (FOOD left, FOOD right, home)
> cr
Mabel tucks the corn in on the right.

  Pip   (nut nut pea =^.^= seed seed seed)
  Mabel  (? ? ? seed =^.^= corn ? ?)

  Haul: 10. Totals: Pip 0, Mabel 0
  Dish: apple x2, berry, pea
  Next: apple, corn, pea x2, seed
  Spill risk: left safe, right safe
Pip, your pick? (FOOD left, FOOD right, home)
> pl
Pip tucks the pea in on the left.

  Pip               (? ? ? pea =^.^= seed ? ?)
  Mabel (apple corn berry seed =^.^= corn corn apple)

  Haul: 11. Totals: Pip 0, Mabel 0
  Dish: apple x2, berry
  Next: apple, corn, pea x2, seed
  Spill risk: left 1 in 6, right safe
Mabel, your pick? (FOOD left, FOOD right, home)
> al
Mabel tucks the apple in on the left.
  Mabel's cheeks wobble: a roll of 5 against a strain of 1. They hold.

  Pip   (nut nut pea pea =^.^= seed seed seed)
  Mabel   (? ? ? ? apple =o.o= corn ? ?)

  Haul: 12. Totals: Pip 0, Mabel 0
  Dish: apple, berry
  Next: apple, corn, pea x2, seed
  Spill risk: left 1 in 6, right safe
Pip, your pick? (FOOD left, FOOD right, home)
> al
Pip tucks the apple in on the left.
  Pip's cheeks wobble: a roll of 1 against a strain of 1. Splutter!
  The apple pops out of Pip's left cheek.

  Pip                     (? ? ? pea =^.^= seed ? ?)
  Mabel (apple corn berry seed apple =o.o= corn corn apple)

  Haul: 12. Totals: Pip 0, Mabel 0
  Dish: apple, berry
  Next: apple, corn, pea x2, seed
  Spilled: apple
Mabel, grab one for free? (FOOD left, FOOD right, pass)
> al
Mabel grabs the spilled apple, and tucks it in on the left!

--- Trip 1 of 1, dish 5 of 6 ---

  Pip   (nut nut pea pea =^.^= seed seed seed)
  Mabel (? ? ? ? ? apple =>.<= corn ? ?)

  Haul: 12. Totals: Pip 0, Mabel 0
  Dish: apple, corn, pea x2, seed
  Next: berry x3, corn, nut
  Spill risk: left 1 in 6, right safe
Pip, your pick? (FOOD left, FOOD right, home)
> sr
Pip tucks the seed in on the right.

  Pip                           (? ? ? pea =^.^= seed ? ? ?)
  Mabel (apple corn berry seed apple apple =>.<= corn corn apple)

  Haul: 14. Totals: Pip 0, Mabel 0
  Dish: apple, corn, pea x2
  Next: berry x3, corn, nut
  Spill risk: left 5 in 6, right 2 in 6
Mabel, your pick? (FOOD left, FOOD right, home)
> cr
Mabel tucks the corn in on the right.
  Mabel's cheeks wobble: a roll of 6 against a strain of 2. They hold.

  Pip   (nut nut pea pea =^.^= seed seed seed seed)
  Mabel (? ? ? ? ? apple =O.O= corn ? ? ?)

  Haul: 16. Totals: Pip 0, Mabel 0
  Dish: apple, pea x2
  Next: berry x3, corn, nut
  Spill risk: left 1 in 6, right 1 in 6
Pip, your pick? (FOOD left, FOOD right, home)
> pl
Pip tucks the pea in on the left.
  Pip's cheeks wobble: a roll of 1 against a strain of 1. Splutter!
  The pea pops out of Pip's left cheek.

  Pip                           (? ? ? pea =^.^= seed ? ? ?)
  Mabel (apple corn berry seed apple apple =O.O= corn corn corn apple)

  Haul: 18. Totals: Pip 0, Mabel 0
  Dish: apple, pea x2
  Next: berry x3, corn, nut
  Spilled: pea
Mabel, grab one for free? (FOOD left, FOOD right, pass)
> hint
Hint: pea left (haul 18 to 19)
Mabel, grab one for free? (FOOD left, FOOD right, pass)
> pl
Mabel grabs the spilled pea, and tucks it in on the left!

  Pip                               (? ? ? pea =^.^= seed ? ? ?)
  Mabel (apple corn berry seed apple apple pea =>.<= corn corn corn apple)

  Haul: 19. Totals: Pip 0, Mabel 0
  Dish: apple, pea
  Next: berry x3, corn, nut
  Spill risk: left 6 in 6, right 4 in 6
Mabel, your pick? (FOOD left, FOOD right, home)
> home
Mabel scurries home.

--- Trip 1 of 1, dish 6 of 6 ---

  Pip   (nut nut pea pea =^.^= seed seed seed seed)
  Mabel (? ? ? ? ? ? pea =-.-= corn ? ? ?)  at home

  Haul: 16. Totals: Pip 0, Mabel 0
  Dish: berry x3, corn, nut
  Next: the burrow
  Spill risk: left 1 in 6, right 1 in 6
Pip, your pick? (FOOD left, FOOD right, home)
> nr
Pip tucks the nut in on the right.
  Pip's cheeks wobble: a roll of 6 against a strain of 1. They hold.

  Pip   (nut nut pea pea =o.o= nut seed seed seed seed)
  Mabel (? ? ? ? ? ? pea =-.-= corn ? ? ?)  at home

  Haul: 19. Totals: Pip 0, Mabel 0
  Dish: berry x3, corn
  Next: the burrow
  Spill risk: left 2 in 6, right 2 in 6
Pip, your pick? (FOOD left, FOOD right, home)
> home
Pip scurries home.

--- Trip 1 of 1, at the burrows ---

  (nut nut pea pea =^o^= nut seed seed seed seed)
  Unloaded: nothing (0 points)
  Best score in reach: 19
Pip, unload which cheek? (left, right, FOOD, auto)
> auto
Pip unloads: L L L L R R R R R

  (apple corn berry seed apple apple pea =^o^= corn corn corn apple)
  Unloaded: nothing (0 points)
  Best score in reach: 19
Mabel, unload which cheek? (left, right, FOOD, auto)
> auto
Mabel unloads: L L L L L L R R R L R

=== Scores after trip 1 ===
         total  trip
  Pip       19   +19  pea x2, nut x3, seed x4
  Mabel     19   +19  pea, apple x2, seed, berry, corn x4, apple x2

Pip and Mabel share the win.
Hints: 1. Undos: 0.
