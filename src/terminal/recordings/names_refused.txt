# A name is refused at a pick, with a cheek, or if none is carried.
$ tmp/main --hamsters 2 --humans 1 --trips 1 --seed 13
TWO FULL CHEEKS  (=^.^=)  seed 13
Runs of matching food score, but what goes in last comes out first.
Type a pick such as "corn left" or "cl", or help for the rules.
New to this? Try hint, undo and --rivals gentle.

--- Trip 1 of 1, dish 1 of 6 ---

  Pip   ( =^.^= )
  Mabel ( =^.^= )

  Haul: 0. Totals: Pip 0, Mabel 0
  Dish: apple, berry, nut, pea, seed
  Next: apple, berry, corn, seed x2
  Spill risk: left safe, right safe
Pip, your pick? (FOOD left, FOOD right, home)
> apple
You're at the dish. Name a food and a cheek, or type home.
Pip, your pick? (FOOD left, FOOD right, home)
> apple left
Pip tucks the apple in on the left.
Mabel tucks the seed in on the left.

  Pip   (apple =^.^= )
  Mabel  (seed =^.^= )

  Haul: 1. Totals: Pip 0, Mabel 0
  Dish: berry, nut, pea
  Next: apple, berry, corn, seed x2
  Spill risk: left safe, right safe
Pip, your pick? (FOOD left, FOOD right, home)
> berry right
Pip tucks the berry in on the right.
Mabel tucks the nut in on the left.

--- Trip 1 of 1, dish 2 of 6 ---
Mabel tucks the seed in on the right.

  Pip   (apple =^.^= berry)
  Mabel (? nut =^.^= seed)

  Haul: 2. Totals: Pip 0, Mabel 0
  Dish: apple, berry, corn, seed
  Next: apple, berry, nut x2, pea
  Spill risk: left safe, right safe
Pip, your pick? (FOOD left, FOOD right, home)
> apple left
Pip tucks the apple in on the left.
Mabel tucks the seed in on the right.

  Pip   (apple apple =^.^= berry)
  Mabel       (? nut =^.^= seed ?)

  Haul: 4. Totals: Pip 0, Mabel 0
  Dish: berry, corn
  Next: apple, berry, nut x2, pea
  Spill risk: left safe, right safe
Pip, your pick? (FOOD left, FOOD right, home)
> berry right
Pip tucks the berry in on the right.

--- Trip 1 of 1, dish 3 of 6 ---

  Pip   (apple apple =^.^= berry berry)
  Mabel       (? nut =^.^= seed ?)

  Haul: 6. Totals: Pip 0, Mabel 0
  Dish: apple, berry, nut x2, pea
  Next: apple, corn x2, pea, seed
  Spill risk: left safe, right safe
Pip, your pick? (FOOD left, FOOD right, home)
> apple left
Pip tucks the apple in on the left.
Mabel remembers what Pip is saving, and smiles sweetly.
Mabel tucks the berry in on the left.

  Pip   (apple apple apple =^.^= berry berry)
  Mabel         (? ? berry =^.^= seed ?)

  Haul: 9. Totals: Pip 0, Mabel 0
  Dish: nut x2, pea
  Next: apple, corn x2, pea, seed
  Spill risk: left safe, right safe
Pip, your pick? (FOOD left, FOOD right, home)
> home
Pip scurries home.
Mabel tucks the pea in on the left.

--- Trip 1 of 1, dish 4 of 6 ---
Mabel tucks the seed in on the right.
Mabel tucks the pea in on the left.
  Mabel's cheeks wobble: a roll of 1 against a strain of 1. Splutter!
  The pea pops out of Mabel's left cheek.

--- Trip 1 of 1, dish 5 of 6 ---
Mabel tucks the seed in on the right.
Mabel tucks the apple in on the left.
  Mabel's cheeks wobble: a roll of 2 against a strain of 1. They hold.

--- Trip 1 of 1, dish 6 of 6 ---
Mabel tucks the berry in on the right.
  Mabel's cheeks wobble: a roll of 6 against a strain of 2. They hold.
Mabel scurries home.

--- Trip 1 of 1, at the burrows ---

  (apple apple apple =^o^= berry berry)
  Unloaded: nothing (0 points)
  Best score in reach: 9
Pip, unload which cheek? (left, right, FOOD, auto)
> seed
There's no seed in your cheeks.
Pip, unload which cheek? (left, right, FOOD, auto)
> berry right
You're at the burrow. Type left, right, a food or auto.
Pip, unload which cheek? (left, right, FOOD, auto)
> berries
That isn't a command. Type help to list them.
Pip, unload which cheek? (left, right, FOOD, auto)
> berry
Pip unloads: R R

  (apple apple apple =^o^= )
  Unloaded: berry x2 (3 points)
  Best score in reach: 9
Pip, unload which cheek? (left, right, FOOD, auto)
> berry
There's no berry in your cheeks.
Pip, unload which cheek? (left, right, FOOD, auto)
> apple
Pip unloads: L L L
Mabel unloads: L L L R L L R R R R

=== Scores after trip 1 ===
         total  trip
  Pip        9    +9  berry x2, apple x3
  Mabel     21   +21  apple, pea, berry x2, nut, seed x5

Mabel wins, and sleeps on a full burrow all winter.
