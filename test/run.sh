#!/bin/sh
# Runs the built program, $PROGRAM, twice on one store.
set -eu

printf 'a add tea 2 50\na commit\nb add jam 1 70\n' > script
"$PROGRAM" run shop script > /dev/null
"$PROGRAM" run shop < script > /dev/null
printf 'tea: units 4, cents 200\nin all: sales 2, units 4, cents 200\n' > expected
"$PROGRAM" show shop > out
diff expected out
