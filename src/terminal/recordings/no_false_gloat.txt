# A hint names no rival for a morsel that it would take anyway.
$ tmp/main --hamsters 4 --humans 4 --trips 1 --seed 121
TWO FULL CHEEKS  (=^.^=)  seed 121
Runs of matching food score, but what goes in last comes out first.
Type a pick such as "corn left" or "cl", or help for the rules.
New to this? Try hint, undo and --rivals gentle.

--- Trip 1 of 1, dish 1 of 6 ---

  Pip   ( =^.^= )
  Mabel ( =^.^= )
  Gus   ( =^.^= )
  Tilly ( =^.^= )

  Haul: 0. Totals: Pip 0, Mabel 0, Gus 0, Tilly 0
  Dish: apple x2, corn x3, pea, seed x3
  Next: apple, berry x2, corn, nut x3, pea, seed
  Spill risk: left safe, right safe
Pip, your pick? (FOOD left, FOOD right, home)
> al
Pip tucks the apple in on the left.

  Pip   (apple =^.^= )
  Mabel      ( =^.^= )
  Gus        ( =^.^= )
  Tilly      ( =^.^= )

  Haul: 0. Totals: Pip 0, Mabel 0, Gus 0, Tilly 0
  Dish: apple, corn x3, pea, seed x3
  Next: apple, berry x2, corn, nut x3, pea, seed
  Spill risk: left safe, right safe
Mabel, your pick? (FOOD left, FOOD right, home)
> al
Mabel tucks the apple in on the left.

  Pip   (apple =^.^= )
  Mabel (apple =^.^= )
  Gus        ( =^.^= )
  Tilly      ( =^.^= )

  Haul: 0. Totals: Pip 0, Mabel 0, Gus 0, Tilly 0
  Dish: corn x3, pea, seed x3
  Next: apple, berry x2, corn, nut x3, pea, seed
  Spill risk: left safe, right safe
Gus, your pick? (FOOD left, FOOD right, home)
> cl
Gus tucks the corn in on the left.

  Pip   (apple =^.^= )
  Mabel (apple =^.^= )
  Gus    (corn =^.^= )
  Tilly      ( =^.^= )

  Haul: 0. Totals: Pip 0, Mabel 0, Gus 0, Tilly 0
  Dish: corn x2, pea, seed x3
  Next: apple, berry x2, corn, nut x3, pea, seed
  Spill risk: left safe, right safe
Tilly, your pick? (FOOD left, FOOD right, home)
> cl
Tilly tucks the corn in on the left.

  Pip   (apple =^.^= )
  Mabel (apple =^.^= )
  Gus    (corn =^.^= )
  Tilly  (corn =^.^= )

  Haul: 1. Totals: Pip 0, Mabel 0, Gus 0, Tilly 0
  Dish: corn, pea, seed x3
  Next: apple, berry x2, corn, nut x3, pea, seed
  Spill risk: left safe, right safe
Pip, your pick? (FOOD left, FOOD right, home)
> cl
Pip tucks the corn in on the left.

  Pip   (? corn =^.^= )
  Mabel  (apple =^.^= )
  Gus     (corn =^.^= )
  Tilly   (corn =^.^= )

  Haul: 1. Totals: Pip 0, Mabel 0, Gus 0, Tilly 0
  Dish: pea, seed x3
  Next: apple, berry x2, corn, nut x3, pea, seed
  Spill risk: left safe, right safe
Mabel, your pick? (FOOD left, FOOD right, home)
> pl
Mabel tucks the pea in on the left.

  Pip   (? corn =^.^= )
  Mabel  (? pea =^.^= )
  Gus     (corn =^.^= )
  Tilly   (corn =^.^= )

  Haul: 1. Totals: Pip 0, Mabel 0, Gus 0, Tilly 0
  Dish: seed x3
  Next: apple, berry x2, corn, nut x3, pea, seed
  Spill risk: left safe, right safe
Gus, your pick? (FOOD left, FOOD right, home)
> sl
Gus tucks the seed in on the left.

  Pip   (? corn =^.^= )
  Mabel  (? pea =^.^= )
  Gus   (? seed =^.^= )
  Tilly   (corn =^.^= )

  Haul: 1. Totals: Pip 0, Mabel 0, Gus 0, Tilly 0
  Dish: seed x2
  Next: apple, berry x2, corn, nut x3, pea, seed
  Spill risk: left safe, right safe
Tilly, your pick? (FOOD left, FOOD right, home)
> sl
Tilly tucks the seed in on the left.

--- Trip 1 of 1, dish 2 of 6 ---

  Pip      (? corn =^.^= )
  Mabel (apple pea =^.^= )
  Gus      (? seed =^.^= )
  Tilly    (? seed =^.^= )

  Haul: 2. Totals: Pip 0, Mabel 0, Gus 0, Tilly 0
  Dish: apple, berry x2, corn, nut x3, pea, seed
  Next: apple x2, berry x2, corn x2, nut, pea, seed
  Spill risk: left 1 in 6, right safe
Mabel, your pick? (FOOD left, FOOD right, home)
> ar
Mabel tucks the apple in on the right.

  Pip      (? corn =^.^= )
  Mabel     (? pea =^.^= apple)
  Gus   (corn seed =^.^= )
  Tilly    (? seed =^.^= )

  Haul: 2. Totals: Pip 0, Mabel 0, Gus 0, Tilly 0
  Dish: berry x2, corn, nut x3, pea, seed
  Next: apple x2, berry x2, corn x2, nut, pea, seed
  Spill risk: left 1 in 6, right safe
Gus, your pick? (FOOD left, FOOD right, home)
> cr
Gus tucks the corn in on the right.

  Pip      (? corn =^.^= )
  Mabel     (? pea =^.^= apple)
  Gus      (? seed =^.^= corn)
  Tilly (corn seed =^.^= )

  Haul: 2. Totals: Pip 0, Mabel 0, Gus 0, Tilly 0
  Dish: berry x2, nut x3, pea, seed
  Next: apple x2, berry x2, corn x2, nut, pea, seed
  Spill risk: left 1 in 6, right safe
Tilly, your pick? (FOOD left, FOOD right, home)
> sl
Tilly tucks the seed in on the left.
  Tilly's cheeks wobble: a roll of 4 against a strain of 1. They hold.

  Pip   (apple corn =^.^= )
  Mabel      (? pea =^.^= apple)
  Gus       (? seed =^.^= corn)
  Tilly   (? ? seed =o.o= )

  Haul: 2. Totals: Pip 0, Mabel 0, Gus 0, Tilly 0
  Dish: berry x2, nut x3, pea
  Next: apple x2, berry x2, corn x2, nut, pea, seed
  Spill risk: left 1 in 6, right safe
Pip, your pick? (FOOD left, FOOD right, home)
> pr
Pip tucks the pea in on the right.

  Pip      (? corn =^.^= pea)
  Mabel (apple pea =^.^= apple)
  Gus      (? seed =^.^= corn)
  Tilly  (? ? seed =o.o= )

  Haul: 4. Totals: Pip 0, Mabel 0, Gus 0, Tilly 0
  Dish: berry x2, nut x3
  Next: apple x2, berry x2, corn x2, nut, pea, seed
  Spill risk: left safe, right safe
Mabel, your pick? (FOOD left, FOOD right, home)
> bl
Mabel tucks the berry in on the left.

  Pip      (? corn =^.^= pea)
  Mabel (? ? berry =^.^= apple)
  Gus   (corn seed =^.^= corn)
  Tilly  (? ? seed =o.o= )

  Haul: 4. Totals: Pip 0, Mabel 0, Gus 0, Tilly 0
  Dish: berry, nut x3
  Next: apple x2, berry x2, corn x2, nut, pea, seed
  Spill risk: left safe, right safe
Gus, your pick? (FOOD left, FOOD right, home)
> bl
Gus tucks the berry in on the left.

  Pip           (? corn =^.^= pea)
  Mabel      (? ? berry =^.^= apple)
  Gus        (? ? berry =^.^= corn)
  Tilly (corn seed seed =o.o= )

  Haul: 4. Totals: Pip 0, Mabel 0, Gus 0, Tilly 0
  Dish: nut x3
  Next: apple x2, berry x2, corn x2, nut, pea, seed
  Spill risk: left 2 in 6, right safe
Tilly, your pick? (FOOD left, FOOD right, home)
> nr
Tilly tucks the nut in on the right.

  Pip   (apple corn =^.^= pea)
  Mabel  (? ? berry =^.^= apple)
  Gus    (? ? berry =^.^= corn)
  Tilly   (? ? seed =^.^= nut)

  Haul: 3. Totals: Pip 0, Mabel 0, Gus 0, Tilly 0
  Dish: nut x2
  Next: apple x2, berry x2, corn x2, nut, pea, seed
  Spill risk: left safe, right safe
Pip, your pick? (FOOD left, FOOD right, home)
> nl
Pip tucks the nut in on the left.

--- Trip 1 of 1, dish 3 of 6 ---

  Pip           (? ? nut =^.^= pea)
  Mabel       (? ? berry =^.^= apple)
  Gus   (corn seed berry =^.^= corn)
  Tilly        (? ? seed =^.^= nut)

  Haul: 5. Totals: Pip 0, Mabel 0, Gus 0, Tilly 0
  Dish: apple x2, berry x2, corn x2, nut, pea, seed
  Next: apple x2, berry x3, nut x2, pea x2
  Spill risk: left 1 in 6, right safe
Gus, your pick? (FOOD left, FOOD right, home)
> cr
Gus tucks the corn in on the right.

  Pip          (? ? nut =^.^= pea)
  Mabel      (? ? berry =^.^= apple)
  Gus        (? ? berry =^.^= corn ?)
  Tilly (corn seed seed =^.^= nut)

  Haul: 5. Totals: Pip 0, Mabel 0, Gus 0, Tilly 0
  Dish: apple x2, berry x2, corn, nut, pea, seed
  Next: apple x2, berry x3, nut x2, pea x2
  Spill risk: left 1 in 6, right safe
Tilly, your pick? (FOOD left, FOOD right, home)
> nr
Tilly tucks the nut in on the right.

  Pip   (apple corn nut =^.^= pea)
  Mabel      (? ? berry =^.^= apple)
  Gus        (? ? berry =^.^= corn ?)
  Tilly       (? ? seed =^.^= nut ?)

  Haul: 4. Totals: Pip 0, Mabel 0, Gus 0, Tilly 0
  Dish: apple x2, berry x2, corn, pea, seed
  Next: apple x2, berry x3, nut x2, pea x2
  Spill risk: left 1 in 6, right safe
Pip, your pick? (FOOD left, FOOD right, home)
> pr
Pip tucks the pea in on the right.

  Pip           (? ? nut =^.^= pea ?)
  Mabel (apple pea berry =^.^= apple)
  Gus         (? ? berry =^.^= corn ?)
  Tilly        (? ? seed =^.^= nut ?)

  Haul: 5. Totals: Pip 0, Mabel 0, Gus 0, Tilly 0
  Dish: apple x2, berry x2, corn, seed
  Next: apple x2, berry x3, nut x2, pea x2
  Spill risk: left 1 in 6, right safe
Mabel, your pick? (FOOD left, FOOD right, home)
> ar
Mabel tucks the apple in on the right.

  Pip           (? ? nut =^.^= pea ?)
  Mabel       (? ? berry =^.^= apple ?)
  Gus   (corn seed berry =^.^= corn corn)
  Tilly        (? ? seed =^.^= nut ?)

  Haul: 8. Totals: Pip 0, Mabel 0, Gus 0, Tilly 0
  Dish: apple, berry x2, corn, seed
  Next: apple x2, berry x3, nut x2, pea x2
  Spill risk: left safe, right safe
Gus, your pick? (FOOD left, FOOD right, home)
> cr
Gus tucks the corn in on the right.

  Pip          (? ? nut =^.^= pea ?)
  Mabel      (? ? berry =^.^= apple ?)
  Gus        (? ? berry =^.^= corn ? ?)
  Tilly (corn seed seed =^.^= nut nut)

  Haul: 7. Totals: Pip 0, Mabel 0, Gus 0, Tilly 0
  Dish: apple, berry x2, seed
  Next: apple x2, berry x3, nut x2, pea x2
  Spill risk: left safe, right safe
Tilly, your pick? (FOOD left, FOOD right, home)
> sl
Tilly tucks the seed in on the left.

  Pip   (apple corn nut =^.^= pea pea)
  Mabel      (? ? berry =^.^= apple ?)
  Gus        (? ? berry =^.^= corn ? ?)
  Tilly     (? ? ? seed =^.^= nut ?)

  Haul: 6. Totals: Pip 0, Mabel 0, Gus 0, Tilly 0
  Dish: apple, berry x2
  Next: apple x2, berry x3, nut x2, pea x2
  Spill risk: left safe, right safe
Pip, your pick? (FOOD left, FOOD right, home)
> ar
Pip tucks the apple in on the right.

  Pip           (? ? nut =^.^= apple ? ?)
  Mabel (apple pea berry =^.^= apple apple)
  Gus         (? ? berry =^.^= corn ? ?)
  Tilly      (? ? ? seed =^.^= nut ?)

  Haul: 8. Totals: Pip 0, Mabel 0, Gus 0, Tilly 0
  Dish: berry x2
  Next: apple x2, berry x3, nut x2, pea x2
  Spill risk: left safe, right safe
Mabel, your pick? (FOOD left, FOOD right, home)
> bl
Mabel tucks the berry in on the left.

--- Trip 1 of 1, dish 4 of 6 ---

  Pip               (? ? nut =^.^= apple ? ?)
  Mabel         (? ? ? berry =^.^= apple ?)
  Gus             (? ? berry =^.^= corn ? ?)
  Tilly (corn seed seed seed =^.^= nut nut)

  Haul: 10. Totals: Pip 0, Mabel 0, Gus 0, Tilly 0
  Dish: apple x2, berry x3, nut x2, pea x2
  Next: apple, berry, corn, nut, pea, seed x4
  Spill risk: left 2 in 6, right safe
Tilly, your pick? (FOOD left, FOOD right, home)
> nr
Tilly tucks the nut in on the right.

  Pip   (apple corn nut =^.^= apple pea pea)
  Mabel    (? ? ? berry =^.^= apple ?)
  Gus        (? ? berry =^.^= corn ? ?)
  Tilly     (? ? ? seed =^.^= nut ? ?)

  Haul: 8. Totals: Pip 0, Mabel 0, Gus 0, Tilly 0
  Dish: apple x2, berry x3, nut, pea x2
  Next: apple, berry, corn, nut, pea, seed x4
  Spill risk: left safe, right safe
Pip, your pick? (FOOD left, FOOD right, home)
> nl
Pip tucks the nut in on the left.

  Pip               (? ? ? nut =^.^= apple ? ?)
  Mabel (apple pea berry berry =^.^= apple apple)
  Gus               (? ? berry =^.^= corn ? ?)
  Tilly            (? ? ? seed =^.^= nut ? ?)

  Haul: 10. Totals: Pip 0, Mabel 0, Gus 0, Tilly 0
  Dish: apple x2, berry x3, pea x2
  Next: apple, berry, corn, nut, pea, seed x4
  Spill risk: left 2 in 6, right safe
Mabel, your pick? (FOOD left, FOOD right, home)
> ar
Mabel tucks the apple in on the right.

  Pip         (? ? ? nut =^.^= apple ? ?)
  Mabel     (? ? ? berry =^.^= apple ? ?)
  Gus   (corn seed berry =^.^= corn corn corn)
  Tilly      (? ? ? seed =^.^= nut ? ?)

  Haul: 12. Totals: Pip 0, Mabel 0, Gus 0, Tilly 0
  Dish: apple, berry x3, pea x2
  Next: apple, berry, corn, nut, pea, seed x4
  Spill risk: left safe, right safe
Gus, your pick? (FOOD left, FOOD right, home)
> bl
Gus tucks the berry in on the left.

  Pip             (? ? ? nut =^.^= apple ? ?)
  Mabel         (? ? ? berry =^.^= apple ? ?)
  Gus           (? ? ? berry =^.^= corn ? ?)
  Tilly (corn seed seed seed =^.^= nut nut nut)

  Haul: 13. Totals: Pip 0, Mabel 0, Gus 0, Tilly 0
  Dish: apple, berry x2, pea x2
  Next: apple, berry, corn, nut, pea, seed x4
  Spill risk: left 1 in 6, right safe
Tilly, your pick? (FOOD left, FOOD right, home)
> al
Tilly tucks the apple in on the left.
  Tilly's cheeks wobble: a roll of 4 against a strain of 1. They hold.

  Pip   (apple corn nut nut =^.^= apple pea pea)
  Mabel        (? ? ? berry =^.^= apple ? ?)
  Gus          (? ? ? berry =^.^= corn ? ?)
  Tilly      (? ? ? ? apple =o.o= nut ? ?)

  Haul: 10. Totals: Pip 0, Mabel 0, Gus 0, Tilly 0
  Dish: berry x2, pea x2
  Next: apple, berry, corn, nut, pea, seed x4
  Spill risk: left 1 in 6, right safe
Pip, your pick? (FOOD left, FOOD right, home)
> bl
Pip tucks the berry in on the left.
  Pip's cheeks wobble: a roll of 1 against a strain of 1. Splutter!
  The berry pops out of Pip's left cheek.

  Pip               (? ? ? nut =^.^= apple ? ?)
  Mabel (apple pea berry berry =^.^= apple apple apple)
  Gus             (? ? ? berry =^.^= corn ? ?)
  Tilly         (? ? ? ? apple =o.o= nut ? ?)

  Haul: 14. Totals: Pip 0, Mabel 0, Gus 0, Tilly 0
  Dish: berry x2, pea x2
  Next: apple, berry, corn, nut, pea, seed x4
  Spilled: berry
Mabel, grab one for free? (FOOD left, FOOD right, pass)
> bl
Mabel grabs the spilled berry, and tucks it in on the left!

  Pip                     (? ? ? nut =^.^= apple ? ?)
  Mabel (apple pea berry berry berry =o.o= apple apple apple)
  Gus                   (? ? ? berry =^.^= corn ? ?)
  Tilly               (? ? ? ? apple =o.o= nut ? ?)

  Haul: 17. Totals: Pip 0, Mabel 0, Gus 0, Tilly 0
  Dish: berry, pea x2
  Next: apple, berry, corn, nut, pea, seed x4
  Spill risk: left 3 in 6, right 1 in 6
Mabel, your pick? (FOOD left, FOOD right, home)
> br
Mabel tucks the berry in on the right.
  Mabel's cheeks wobble: a roll of 6 against a strain of 1. They hold.

  Pip               (? ? ? nut =^.^= apple ? ?)
  Mabel         (? ? ? ? berry =o.o= berry ? ? ?)
  Gus   (corn seed berry berry =^.^= corn corn corn)
  Tilly         (? ? ? ? apple =o.o= nut ? ?)

  Haul: 14. Totals: Pip 0, Mabel 0, Gus 0, Tilly 0
  Dish: pea x2
  Next: apple, berry, corn, nut, pea, seed x4
  Spill risk: left 1 in 6, right safe
Gus, your pick? (FOOD left, FOOD right, home)
> pl
Gus tucks the pea in on the left.
  Gus's cheeks wobble: a roll of 1 against a strain of 1. Splutter!
  The pea pops out of Gus's left cheek.

  Pip                   (? ? ? nut =^.^= apple ? ?)
  Mabel             (? ? ? ? berry =o.o= berry ? ? ?)
  Gus                 (? ? ? berry =^.^= corn ? ?)
  Tilly (corn seed seed seed apple =o.o= nut nut nut)

  Haul: 14. Totals: Pip 0, Mabel 0, Gus 0, Tilly 0
  Dish: pea x2
  Next: apple, berry, corn, nut, pea, seed x4
  Spilled: pea
Tilly, grab one for free? (FOOD left, FOOD right, pass)
> pass

  Pip   (apple corn nut nut =^.^= apple pea pea)
  Mabel      (? ? ? ? berry =o.o= berry ? ? ?)
  Gus          (? ? ? berry =^.^= corn ? ?)
  Tilly      (? ? ? ? apple =o.o= nut ? ?)

  Haul: 10. Totals: Pip 0, Mabel 0, Gus 0, Tilly 0
  Dish: pea x2
  Next: apple, berry, corn, nut, pea, seed x4
  Spilled: pea
Pip, grab one for free? (FOOD left, FOOD right, pass)
> pl
Pip grabs the spilled pea, and tucks it in on the left!

--- Trip 1 of 1, dish 5 of 6 ---

  Pip   (apple corn nut nut pea =o.o= apple pea pea)
  Mabel          (? ? ? ? berry =o.o= berry ? ? ?)
  Gus              (? ? ? berry =^.^= corn ? ?)
  Tilly          (? ? ? ? apple =o.o= nut ? ?)

  Haul: 12. Totals: Pip 0, Mabel 0, Gus 0, Tilly 0
  Dish: apple, berry, corn, nut, pea, seed x4
  Next: apple, berry, corn x2, nut x2, pea x3
  Spill risk: left 3 in 6, right 1 in 6
Pip, your pick? (FOOD left, FOOD right, home)
> cr
Pip tucks the corn in on the right.
  Pip's cheeks wobble: a roll of 5 against a strain of 1. They hold.

  Pip                   (? ? ? ? pea =o.o= corn ? ? ?)
  Mabel (apple pea berry berry berry =o.o= berry apple apple apple)
  Gus                   (? ? ? berry =^.^= corn ? ?)
  Tilly               (? ? ? ? apple =o.o= nut ? ?)

  Haul: 21. Totals: Pip 0, Mabel 0, Gus 0, Tilly 0
  Dish: apple, berry, nut, pea, seed x4
  Next: apple, berry, corn x2, nut x2, pea x3
  Spill risk: left 2 in 6, right 2 in 6
Mabel, your pick? (FOOD left, FOOD right, home)
> bl
Mabel tucks the berry in on the left.
  Mabel's cheeks wobble: a roll of 2 against a strain of 2. Splutter!
  The berry pops out of Mabel's left cheek.
  The berry pops out of Mabel's left cheek.

  Pip             (? ? ? ? pea =o.o= corn ? ? ?)
  Mabel           (? ? ? berry =^.^= berry ? ? ?)
  Gus   (corn seed berry berry =^.^= corn corn corn)
  Tilly         (? ? ? ? apple =o.o= nut ? ?)

  Haul: 14. Totals: Pip 0, Mabel 0, Gus 0, Tilly 0
  Dish: apple, berry x2, nut, pea, seed x4
  Next: apple, berry, corn x2, nut x2, pea x3
  Spilled: berry x2
Gus, grab one for free? (FOOD left, FOOD right, pass)
> bl
Gus grabs the spilled berry, and tucks it in on the left!

  Pip                 (? ? ? ? pea =o.o= corn ? ? ?)
  Mabel               (? ? ? berry =^.^= berry ? ? ?)
  Gus               (? ? ? ? berry =o.o= corn ? ?)
  Tilly (corn seed seed seed apple =o.o= nut nut nut)

  Haul: 14. Totals: Pip 0, Mabel 0, Gus 0, Tilly 0
  Dish: apple, berry, nut, pea, seed x4
  Next: apple, berry, corn x2, nut x2, pea x3
  Spilled: berry
Tilly, grab one for free? (FOOD left, FOOD right, pass)
> pass

  Pip   (apple corn nut nut pea =o.o= corn apple pea pea)
  Mabel            (? ? ? berry =^.^= berry ? ? ?)
  Gus            (? ? ? ? berry =o.o= corn ? ?)
  Tilly          (? ? ? ? apple =o.o= nut ? ?)

  Haul: 13. Totals: Pip 0, Mabel 0, Gus 0, Tilly 0
  Dish: apple, berry, nut, pea, seed x4
  Next: apple, berry, corn x2, nut x2, pea x3
  Spilled: berry
Pip, grab one for free? (FOOD left, FOOD right, pass)
> pass

  Pip                   (? ? ? ? pea =o.o= corn ? ? ?)
  Mabel                 (? ? ? berry =^.^= berry ? ? ?)
  Gus   (corn seed berry berry berry =o.o= corn corn corn)
  Tilly               (? ? ? ? apple =o.o= nut ? ?)

  Haul: 17. Totals: Pip 0, Mabel 0, Gus 0, Tilly 0
  Dish: apple, berry, nut, pea, seed x4
  Next: apple, berry, corn x2, nut x2, pea x3
  Spill risk: left 3 in 6, right 1 in 6
Gus, your pick? (FOOD left, FOOD right, home)
> hint
Hint: berry right (haul 17 to 21)
Gus, your pick? (FOOD left, FOOD right, home)
> quit
You curl up for a nap, and leave the game unfinished.
