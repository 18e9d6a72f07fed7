# A line that's refused is explained, and the question is asked again.
$ tmp/main --hamsters 2 --humans 2 --trips 1 --seed 1
TWO FULL CHEEKS  (=^.^=)  seed 1
Runs of matching food score, but what goes in last comes out first.
Type a pick such as "corn left" or "cl", or help for the rules.
New to this? Try hint, undo and --rivals gentle.

--- Trip 1 of 1, dish 1 of 6 ---

  Pip   ( =^.^= )
  Mabel ( =^.^= )

  Haul: 0. Totals: Pip 0, Mabel 0
  Dish: apple, berry, corn x2, seed
  Next: apple, corn, pea x3
  Spill risk: left safe, right safe
Pip, your pick? (FOOD left, FOOD right, home)
>
That isn't a command. Type help to list them.
Pip, your pick? (FOOD left, FOOD right, home)
> corn up
That isn't a command. Type help to list them.
Pip, your pick? (FOOD left, FOOD right, home)
> nut left
There's no nut to take.
Pip, your pick? (FOOD left, FOOD right, home)
> pass
You're at the dish. Name a food and a cheek, or type home.
Pip, your pick? (FOOD left, FOOD right, home)
> cl
Pip tucks the corn in on the left.

  Pip   (corn =^.^= )
  Mabel     ( =^.^= )

  Haul: 0. Totals: Pip 0, Mabel 0
  Dish: apple, berry, corn, seed
  Next: apple, corn, pea x3
  Spill risk: left safe, right safe
Mabel, your pick? (FOOD left, FOOD right, home)
> home
Mabel scurries home.

  Pip   (corn =^.^= )
  Mabel     ( =-.-= )  at home

  Haul: 1. Totals: Pip 0, Mabel 0
  Dish: apple, berry, corn, seed
  Next: apple, corn, pea x3
  Spill risk: left safe, right safe
Pip, your pick? (FOOD left, FOOD right, home)
> cl
Pip tucks the corn in on the left.

--- Trip 1 of 1, dish 2 of 6 ---

  Pip   (corn corn =^.^= )
  Mabel          ( =-.-= )  at home

  Haul: 3. Totals: Pip 0, Mabel 0
  Dish: apple, corn, pea x3
  Next: apple x2, berry, seed x2
  Spill risk: left 1 in 6, right safe
Pip, your pick? (FOOD left, FOOD right, home)
> home
Pip scurries home.

--- Trip 1 of 1, at the burrows ---

  (corn corn =^o^= )
  Unloaded: nothing (0 points)
  Best score in reach: 3
Pip, unload which cheek? (left, right, FOOD, auto)
> home
You're at the burrow. Type left, right, a food or auto.
Pip, unload which cheek? (left, right, FOOD, auto)
> right
Your right cheek is empty.
Pip, unload which cheek? (left, right, FOOD, auto)
> left
Pip unloads: L

  (corn =^o^= )
  Unloaded: corn (1 point)
  Best score in reach: 3
Pip, unload which cheek? (left, right, FOOD, auto)
> left
Pip unloads: L

=== Scores after trip 1 ===
         total  trip
  Pip        3    +3  corn x2
  Mabel      0    +0  nothing

Pip wins, and sleeps on a full burrow all winter.
