#!/bin/sh
set -e
# Plays the longest game there is through the built program, $PROGRAM.

# These players try every move in turn, and never go home early.
for _ in $(seq 500); do printf '%s\n' al br cl nr pl sr auto; done > moves
"$PROGRAM" --seed 7 --hamsters 4 --humans 4 --trips 9 < moves > out
grep -q 'Splutter!' out
grep -q 'grabs the spilled' out
grep -q 'Scores after trip 9' out
tail -n 1 out | grep -Eq 'wins|share the win'

"$PROGRAM" --seed 7 --hamsters 4 --humans 1 --trips 9 < moves > out
grep -q 'remembers what Pip is saving' out
tail -n 1 out | grep -Eq '^(Mabel|Gus|Tilly) '

# These ask for a hint before every move, and take each move back while they can.
for _ in $(seq 500); do printf 'hint\n%s\nundo\n' al br cl nr pl sr auto; done > moves
"$PROGRAM" --seed 7 --hamsters 4 --humans 3 --trips 9 --rivals gentle < moves > out
test "$(tail -n 1 out)" = "Hints: $(grep -c '^Hint: ' out). Undos: 27."

# These tuck each food in on either side, and unload by names alone.
for _ in $(seq 800); do printf '%s\n' al br cl nr pl sr ar bl cr nl pr sl a b c n p s; done > moves
"$PROGRAM" --seed 7 --hamsters 4 --humans 4 --trips 9 < moves > out
grep -q 'unloads: L.* R' out
grep -q 'is behind other food' out
tail -n 1 out | grep -Eq 'wins|share the win'

# A folder can't be read as input.
status=0
"$PROGRAM" < . > out 2> err || status=$?
test "$status" -eq 1
grep -q '^cheeks: ' err

"$PROGRAM" --help | grep -q usage
