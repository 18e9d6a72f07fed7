# A name is refused for food that's behind another, and a alone means apple.
$ tmp/main --hamsters 2 --humans 2 --trips 1 --seed 3
TWO FULL CHEEKS  (=^.^=)  seed 3
Runs of matching food score, but what goes in last comes out first.
Type a pick such as "corn left" or "cl", or help for the rules.
New to this? Try hint, undo and --rivals gentle.

--- Trip 1 of 1, dish 1 of 6 ---

  Pip   ( =^.^= )
  Mabel ( =^.^= )

  Haul: 0. Totals: Pip 0, Mabel 0
  Dish: apple, corn, nut, pea, seed
  Next: apple, corn, nut x2, seed
  Spill risk: left safe, right safe
Pip, your pick? (FOOD left, FOOD right, home)
> al
Pip tucks the apple in on the left.

  Pip   (apple =^.^= )
  Mabel      ( =^.^= )

  Haul: 0. Totals: Pip 0, Mabel 0
  Dish: corn, nut, pea, seed
  Next: apple, corn, nut x2, seed
  Spill risk: left safe, right safe
Mabel, your pick? (FOOD left, FOOD right, home)
> home
Mabel scurries home.

  Pip   (apple =^.^= )
  Mabel      ( =-.-= )  at home

  Haul: 1. Totals: Pip 0, Mabel 0
  Dish: corn, nut, pea, seed
  Next: apple, corn, nut x2, seed
  Spill risk: left safe, right safe
Pip, your pick? (FOOD left, FOOD right, home)
> cl
Pip tucks the corn in on the left.

--- Trip 1 of 1, dish 2 of 6 ---

  Pip   (apple corn =^.^= )
  Mabel           ( =-.-= )  at home

  Haul: 2. Totals: Pip 0, Mabel 0
  Dish: apple, corn, nut x2, seed
  Next: berry x3, corn, nut
  Spill risk: left 1 in 6, right safe
Pip, your pick? (FOOD left, FOOD right, home)
> ar
Pip tucks the apple in on the right.

  Pip   (apple corn =^.^= apple)
  Mabel           ( =-.-= )  at home

  Haul: 4. Totals: Pip 0, Mabel 0
  Dish: corn, nut x2, seed
  Next: berry x3, corn, nut
  Spill risk: left safe, right safe
Pip, your pick? (FOOD left, FOOD right, home)
> home
Pip scurries home.

--- Trip 1 of 1, at the burrows ---

  (apple corn =^o^= apple)
  Unloaded: nothing (0 points)
  Best score in reach: 4
Pip, unload which cheek? (left, right, FOOD, auto)
> apple
Pip unloads: R

  (apple corn =^o^= )
  Unloaded: apple (1 point)
  Best score in reach: 3
Pip, unload which cheek? (left, right, FOOD, auto)
> a
Your apple is behind other food.
Pip, unload which cheek? (left, right, FOOD, auto)
> a
Your apple is behind other food.
Pip, unload which cheek? (left, right, FOOD, auto)
> corn
Pip unloads: L

  (apple =^o^= )
  Unloaded: apple, corn (2 points)
  Best score in reach: 3
Pip, unload which cheek? (left, right, FOOD, auto)
> a
Pip unloads: L

=== Scores after trip 1 ===
         total  trip
  Pip        3    +3  apple, corn, apple
  Mabel      0    +0  nothing

Pip wins, and sleeps on a full burrow all winter.
