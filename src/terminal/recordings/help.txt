# The help is followed by the board, and the end of the input leaves the game.
$ tmp/main --hamsters 2 --humans 1 --trips 1 --seed 1
TWO FULL CHEEKS  (=^.^=)  seed 1
Runs of matching food score, but what goes in last comes out first.
Type a pick such as "corn left" or "cl", or help for the rules.
New to this? Try hint, undo and --rivals gentle.

--- Trip 1 of 1, dish 1 of 6 ---

  Pip   ( =^.^= )
  Mabel ( =^.^= )

  Haul: 0. Totals: Pip 0, Mabel 0
  Dish: apple, berry, corn x2, seed
  Next: apple, corn, pea x3
  Spill risk: left safe, right safe
Pip, your pick? (FOOD left, FOOD right, home)
> ?

Fill your cheeks, carry the food home, and unload it in runs that match.

PICK    A trip has six dishes, and everyone picks twice from each. Tuck each
        morsel into your left or right cheek, or go home early with your haul.
SPILL   Each morsel past four in a cheek is 1 strain. So is each morsel past a
        difference of two between your cheeks. After a pick, a die roll that's
        no more than your strain makes you spill, until no strain is left.
GRAB    Each rival who hasn't gone home may grab one spilled morsel, with no
        roll. The rest stay in the dish.
UNLOAD  Take from either cheek, but only the morsel beside your mouth:
            (corn pea =^.^= pea corn corn)
        Here left, right, right, right, left gives pea x2 and then corn x3.
        So does pea, corn. A food's name unloads it from the left cheek and
        then the right, in one move, but leaves any that's behind other food.
SCORE   Runs of 1, 2, 3, 4, 5... score 1, 3, 6, 10, 15... Most points wins.
        Your haul is the most that your cheeks would unload for now.
HINT    Shows what a sharp computer hamster would do in your seat, and your
        haul before and after, if nothing spills. Ask as often as you like.
UNDO    Takes back the last move that a person made, and all that followed.
        The same move meets the same roll. The people share three undos a
        trip, and once a trip is scored, it stands.
RIVALS  Start the game with --rivals gentle for computer hamsters who take
        small risks, and never block you on purpose. They're sharp otherwise.

  corn left, cl      pick or grab a morsel      home   stop for this trip
  left, right, l, r  unload one morsel          pass   leave a spill alone
  corn, c            unload one food
  auto               unload for the best score  hint, undo, help, quit

  Pip   ( =^.^= )
  Mabel ( =^.^= )

  Haul: 0. Totals: Pip 0, Mabel 0
  Dish: apple, berry, corn x2, seed
  Next: apple, corn, pea x3
  Spill risk: left safe, right safe
Pip, your pick? (FOOD left, FOOD right, home)
You curl up for a nap, and leave the game unfinished.
