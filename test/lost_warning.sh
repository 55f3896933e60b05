#!/bin/sh
# Runs the built program, $PROGRAM, with more warnings than a pipe holds and nowhere to write them.
set -eu

awk 'BEGIN {
  for (i = 0; i < 20000; i++) print "r report cents 0 figs\nr finish\na add tea 1 50\na commit"
}' > script

"$PROGRAM" run plain script > expected 2> err
[ "$(grep -c 'asked about "figs"' err)" -eq 20000 ]

"$PROGRAM" run closed script > out 2>&-
cmp expected out

"$PROGRAM" run read_only script > out 2< script
cmp expected out

{ "$PROGRAM" run piped script 2>&1 > out && : > ended; } | true
[ -e ended ]
cmp expected out

"$PROGRAM" show plain > expected
for store in closed read_only piped; do "$PROGRAM" show "$store" | cmp expected -; done
