# A hint goes home rather than risk a block that would help the rival.
$ tmp/main --hamsters 2 --humans 2 --trips 1 --seed 5804
TWO FULL CHEEKS  (=^.^=)  seed 5804
Runs of matching food score, but what goes in last comes out first.
Type a pick such as "corn left" or "cl", or help for the rules.
New to this? Try hint, undo and --rivals gentle.

--- Trip 1 of 1, dish 1 of 6 ---

  Pip   ( =^.^= )
  Mabel ( =^.^= )

  Haul: 0. Totals: Pip 0, Mabel 0
  Dish: apple, berry x2, pea, seed
  Next: apple, berry x2, corn, nut
  Spill risk: left safe, right safe
Pip, your pick? (FOOD left, FOOD right, home)
> bl
Pip tucks the berry in on the left.

  Pip   (berry =^.^= )
  Mabel      ( =^.^= )

  Haul: 0. Totals: Pip 0, Mabel 0
  Dish: apple, berry, pea, seed
  Next: apple, berry x2, corn, nut
  Spill risk: left safe, right safe
Mabel, your pick? (FOOD left, FOOD right, home)
> bl
Mabel tucks the berry in on the left.

  Pip   (berry =^.^= )
  Mabel (berry =^.^= )

  Haul: 1. Totals: Pip 0, Mabel 0
  Dish: apple, pea, seed
  Next: apple, berry x2, corn, nut
  Spill risk: left safe, right safe
Pip, your pick? (FOOD left, FOOD right, home)
> al
Pip tucks the apple in on the left.

  Pip   (? apple =^.^= )
  Mabel   (berry =^.^= )

  Haul: 1. Totals: Pip 0, Mabel 0
  Dish: pea, seed
  Next: apple, berry x2, corn, nut
  Spill risk: left safe, right safe
Mabel, your pick? (FOOD left, FOOD right, home)
> pl
Mabel tucks the pea in on the left.

--- Trip 1 of 1, dish 2 of 6 ---

  Pip     (? apple =^.^= )
  Mabel (berry pea =^.^= )

  Haul: 2. Totals: Pip 0, Mabel 0
  Dish: apple, berry x2, corn, nut
  Next: nut, pea x2, seed x2
  Spill risk: left 1 in 6, right safe
Mabel, your pick? (FOOD left, FOOD right, home)
> br
Mabel tucks the berry in on the right.

  Pip   (berry apple =^.^= )
  Mabel       (? pea =^.^= berry)

  Haul: 2. Totals: Pip 0, Mabel 0
  Dish: apple, berry, corn, nut
  Next: nut, pea x2, seed x2
  Spill risk: left 1 in 6, right safe
Pip, your pick? (FOOD left, FOOD right, home)
> br
Pip tucks the berry in on the right.

  Pip     (? apple =^.^= berry)
  Mabel (berry pea =^.^= berry)

  Haul: 4. Totals: Pip 0, Mabel 0
  Dish: apple, corn, nut
  Next: nut, pea x2, seed x2
  Spill risk: left safe, right safe
Mabel, your pick? (FOOD left, FOOD right, home)
> al
Mabel tucks the apple in on the left.

  Pip   (berry apple =^.^= berry)
  Mabel   (? ? apple =^.^= berry)

  Haul: 4. Totals: Pip 0, Mabel 0
  Dish: corn, nut
  Next: nut, pea x2, seed x2
  Spill risk: left safe, right safe
Pip, your pick? (FOOD left, FOOD right, home)
> nl
Pip tucks the nut in on the left.

--- Trip 1 of 1, dish 3 of 6 ---

  Pip   (berry apple nut =^.^= berry)
  Mabel       (? ? apple =^.^= berry)

  Haul: 5. Totals: Pip 0, Mabel 0
  Dish: nut, pea x2, seed x2
  Next: apple, corn x3, seed
  Spill risk: left 1 in 6, right safe
Pip, your pick? (FOOD left, FOOD right, home)
> pl
Pip tucks the pea in on the left.
  Pip's cheeks wobble: a roll of 4 against a strain of 1. They hold.

  Pip         (? ? ? pea =o.o= berry)
  Mabel (berry pea apple =^.^= berry)

  Haul: 5. Totals: Pip 0, Mabel 0
  Dish: nut, pea, seed x2
  Next: apple, corn x3, seed
  Spill risk: left 1 in 6, right safe
Mabel, your pick? (FOOD left, FOOD right, home)
> sl
Mabel tucks the seed in on the left.
  Mabel's cheeks wobble: a roll of 6 against a strain of 1. They hold.

  Pip   (berry apple nut pea =o.o= berry)
  Mabel          (? ? ? seed =o.o= berry)

  Haul: 6. Totals: Pip 0, Mabel 0
  Dish: nut, pea, seed
  Next: apple, corn x3, seed
  Spill risk: left 3 in 6, right safe
Pip, your pick? (FOOD left, FOOD right, home)
> nr
Pip tucks the nut in on the right.

  Pip              (? ? ? pea =^.^= nut ?)
  Mabel (berry pea apple seed =o.o= berry)

  Haul: 6. Totals: Pip 0, Mabel 0
  Dish: pea, seed
  Next: apple, corn x3, seed
  Spill risk: left 3 in 6, right safe
Mabel, your pick? (FOOD left, FOOD right, home)
> pr
Mabel tucks the pea in on the right.

--- Trip 1 of 1, dish 4 of 6 ---

  Pip              (? ? ? pea =^.^= nut ?)
  Mabel (berry pea apple seed =^.^= pea berry)

  Haul: 8. Totals: Pip 0, Mabel 0
  Dish: apple, corn x3, seed
  Next: apple, nut, pea x2, seed
  Spill risk: left 2 in 6, right safe
Mabel, your pick? (FOOD left, FOOD right, home)
> cl
Mabel tucks the corn in on the left.
  Mabel's cheeks wobble: a roll of 2 against a strain of 2. Splutter!
  The corn pops out of Mabel's left cheek.

  Pip   (berry apple nut pea =^.^= nut berry)
  Mabel          (? ? ? seed =^.^= pea ?)

  Haul: 8. Totals: Pip 0, Mabel 0
  Dish: apple, corn x3, seed
  Next: apple, nut, pea x2, seed
  Spilled: corn
Pip, grab one for free? (FOOD left, FOOD right, pass)
> pass

  Pip   (berry apple nut pea =^.^= nut berry)
  Mabel          (? ? ? seed =^.^= pea ?)

  Haul: 8. Totals: Pip 0, Mabel 0
  Dish: apple, corn x3, seed
  Next: apple, nut, pea x2, seed
  Spill risk: left 2 in 6, right safe
Pip, your pick? (FOOD left, FOOD right, home)
> ar
Pip tucks the apple in on the right.

  Pip              (? ? ? pea =^.^= apple ? ?)
  Mabel (berry pea apple seed =^.^= pea berry)

  Haul: 8. Totals: Pip 0, Mabel 0
  Dish: corn x3, seed
  Next: apple, nut, pea x2, seed
  Spill risk: left 2 in 6, right safe
Mabel, your pick? (FOOD left, FOOD right, home)
> sl
Mabel tucks the seed in on the left.
  Mabel's cheeks wobble: a roll of 3 against a strain of 2. They hold.

  Pip   (berry apple nut pea =^.^= apple nut berry)
  Mabel        (? ? ? ? seed =O.O= pea ?)

  Haul: 9. Totals: Pip 0, Mabel 0
  Dish: corn x3
  Next: apple, nut, pea x2, seed
  Spill risk: left 1 in 6, right safe
Pip, your pick? (FOOD left, FOOD right, home)
> cl
Pip tucks the corn in on the left.
  Pip's cheeks wobble: a roll of 4 against a strain of 1. They hold.

--- Trip 1 of 1, dish 5 of 6 ---

  Pip   (berry apple nut pea corn =o.o= apple nut berry)
  Mabel             (? ? ? ? seed =O.O= pea ?)

  Haul: 10. Totals: Pip 0, Mabel 0
  Dish: apple, nut, pea x2, seed
  Next: apple, berry, corn, nut x2
  Spill risk: left 3 in 6, right 1 in 6
Pip, your pick? (FOOD left, FOOD right, home)
> ar
Pip tucks the apple in on the right.
  Pip's cheeks wobble: a roll of 1 against a strain of 1. Splutter!
  The corn pops out of Pip's left cheek.

  Pip                   (? ? ? pea =^.^= apple ? ? ?)
  Mabel (berry pea apple seed seed =O.O= pea berry)

  Haul: 10. Totals: Pip 0, Mabel 0
  Dish: corn, nut, pea x2, seed
  Next: apple, berry, corn, nut x2
  Spilled: corn
Mabel, grab one for free? (FOOD left, FOOD right, pass)
> pass

  Pip                   (? ? ? pea =^.^= apple ? ? ?)
  Mabel (berry pea apple seed seed =O.O= pea berry)

  Haul: 10. Totals: Pip 0, Mabel 0
  Dish: corn, nut, pea x2, seed
  Next: apple, berry, corn, nut x2
  Spill risk: left 4 in 6, right 1 in 6
Mabel, your pick? (FOOD left, FOOD right, home)
> pr
Mabel tucks the pea in on the right.
  Mabel's cheeks wobble: a roll of 1 against a strain of 1. Splutter!
  The seed pops out of Mabel's left cheek.

  Pip   (berry apple nut pea =^.^= apple apple nut berry)
  Mabel          (? ? ? seed =^.^= pea ? ?)

  Haul: 12. Totals: Pip 0, Mabel 0
  Dish: corn, nut, pea, seed x2
  Next: apple, berry, corn, nut x2
  Spilled: seed
Pip, grab one for free? (FOOD left, FOOD right, pass)
> pass

  Pip   (berry apple nut pea =^.^= apple apple nut berry)
  Mabel          (? ? ? seed =^.^= pea ? ?)

  Haul: 12. Totals: Pip 0, Mabel 0
  Dish: corn, nut, pea, seed x2
  Next: apple, berry, corn, nut x2
  Spill risk: left 1 in 6, right 1 in 6
Pip, your pick? (FOOD left, FOOD right, home)
> pl
Pip tucks the pea in on the left.
  Pip's cheeks wobble: a roll of 1 against a strain of 1. Splutter!
  The pea pops out of Pip's left cheek.

  Pip              (? ? ? pea =^.^= apple ? ? ?)
  Mabel (berry pea apple seed =^.^= pea pea berry)

  Haul: 11. Totals: Pip 0, Mabel 0
  Dish: corn, nut, pea, seed x2
  Next: apple, berry, corn, nut x2
  Spilled: pea
Mabel, grab one for free? (FOOD left, FOOD right, pass)
> pr
Mabel grabs the spilled pea, and tucks it in on the right!

  Pip              (? ? ? pea =^.^= apple ? ? ?)
  Mabel (berry pea apple seed =^.^= pea pea pea berry)

  Haul: 15. Totals: Pip 0, Mabel 0
  Dish: corn, nut, seed x2
  Next: apple, berry, corn, nut x2
  Spill risk: left 1 in 6, right 1 in 6
Mabel, your pick? (FOOD left, FOOD right, home)
> nl
Mabel tucks the nut in on the left.
  Mabel's cheeks wobble: a roll of 2 against a strain of 1. They hold.

--- Trip 1 of 1, dish 6 of 6 ---

  Pip                  (? ? ? pea =^.^= apple ? ? ?)
  Mabel (berry pea apple seed nut =o.o= pea pea pea berry)

  Haul: 16. Totals: Pip 0, Mabel 0
  Dish: apple, berry, corn, nut x2
  Next: the burrow
  Spill risk: left 2 in 6, right 2 in 6
Mabel, your pick? (FOOD left, FOOD right, home)
> ar
Mabel tucks the apple in on the right.
  Mabel's cheeks wobble: a roll of 3 against a strain of 2. They hold.

  Pip   (berry apple nut pea =^.^= apple apple nut berry)
  Mabel         (? ? ? ? nut =O.O= apple ? ? ? ?)

  Haul: 12. Totals: Pip 0, Mabel 0
  Dish: berry, corn, nut x2
  Next: the burrow
  Spill risk: left 1 in 6, right 1 in 6
Pip, your pick? (FOOD left, FOOD right, home)
> nr
Pip tucks the nut in on the right.
  Pip's cheeks wobble: a roll of 2 against a strain of 1. They hold.

  Pip                  (? ? ? pea =o.o= nut ? ? ? ?)
  Mabel (berry pea apple seed nut =O.O= apple pea pea pea berry)

  Haul: 18. Totals: Pip 0, Mabel 0
  Dish: berry, corn, nut
  Next: the burrow
  Spill risk: left 3 in 6, right 3 in 6
Mabel, your pick? (FOOD left, FOOD right, home)
> hint
Hint: home
Mabel, your pick? (FOOD left, FOOD right, home)
> home
Mabel scurries home.

  Pip   (berry apple nut pea =o.o= nut apple apple nut berry)
  Mabel         (? ? ? ? nut =-.-= apple ? ? ? ?)  at home

  Haul: 14. Totals: Pip 0, Mabel 0
  Dish: berry, corn, nut
  Next: the burrow
  Spill risk: left 2 in 6, right 2 in 6
Pip, your pick? (FOOD left, FOOD right, home)
> nr
Pip tucks the nut in on the right.
  Pip's cheeks wobble: a roll of 2 against a strain of 2. Splutter!
  The nut pops out of Pip's right cheek.
  The nut pops out of Pip's right cheek.

--- Trip 1 of 1, at the burrows ---

  (berry apple nut pea =^o^= apple apple nut berry)
  Unloaded: nothing (0 points)
  Best score in reach: 12
Pip, unload which cheek? (left, right, FOOD, auto)
> auto
Pip unloads: L L L R R R L R

  (berry pea apple seed nut =^o^= apple pea pea pea berry)
  Unloaded: nothing (0 points)
  Best score in reach: 18
Mabel, unload which cheek? (left, right, FOOD, auto)
> auto
Mabel unloads: L L L R L R R R L R

=== Scores after trip 1 ===
         total  trip
  Pip       12   +12  pea, nut, apple x3, nut, berry x2
  Mabel     18   +18  nut, seed, apple x2, pea x4, berry x2

Mabel wins, and sleeps on a full burrow all winter.
Hints: 1. Undos: 0.
