# Four hamsters who tie all share the win.
$ tmp/main --hamsters 4 --humans 4 --trips 1 --seed 1
TWO FULL CHEEKS  (=^.^=)  seed 1
Runs of matching food score, but what goes in last comes out first.
Type a pick such as "corn left" or "cl", or help for the rules.
New to this? Try hint, undo and --rivals gentle.

--- Trip 1 of 1, dish 1 of 6 ---

  Pip   ( =^.^= )
  Mabel ( =^.^= )
  Gus   ( =^.^= )
  Tilly ( =^.^= )

  Haul: 0. Totals: Pip 0, Mabel 0, Gus 0, Tilly 0
  Dish: berry x2, corn x2, nut, pea x3, seed
  Next: apple x2, corn x2, nut, pea, seed x3
  Spill risk: left safe, right safe
Pip, your pick? (FOOD left, FOOD right, home)
> home
Pip scurries home.

  Pip   ( =-.-= )  at home
  Mabel ( =^.^= )
  Gus   ( =^.^= )
  Tilly ( =^.^= )

  Haul: 0. Totals: Pip 0, Mabel 0, Gus 0, Tilly 0
  Dish: berry x2, corn x2, nut, pea x3, seed
  Next: apple x2, corn x2, nut, pea, seed x3
  Spill risk: left safe, right safe
Mabel, your pick? (FOOD left, FOOD right, home)
> home
Mabel scurries home.

  Pip   ( =-.-= )  at home
  Mabel ( =-.-= )  at home
  Gus   ( =^.^= )
  Tilly ( =^.^= )

  Haul: 0. Totals: Pip 0, Mabel 0, Gus 0, Tilly 0
  Dish: berry x2, corn x2, nut, pea x3, seed
  Next: apple x2, corn x2, nut, pea, seed x3
  Spill risk: left safe, right safe
Gus, your pick? (FOOD left, FOOD right, home)
> home
Gus scurries home.

  Pip   ( =-.-= )  at home
  Mabel ( =-.-= )  at home
  Gus   ( =-.-= )  at home
  Tilly ( =^.^= )

  Haul: 0. Totals: Pip 0, Mabel 0, Gus 0, Tilly 0
  Dish: berry x2, corn x2, nut, pea x3, seed
  Next: apple x2, corn x2, nut, pea, seed x3
  Spill risk: left safe, right safe
Tilly, your pick? (FOOD left, FOOD right, home)
> home
Tilly scurries home.

=== Scores after trip 1 ===
         total  trip
  Pip        0    +0  nothing
  Mabel      0    +0  nothing
  Gus        0    +0  nothing
  Tilly      0    +0  nothing

Pip and Mabel and Gus and Tilly share the win.
