#!/bin/sh
# Runs the built program, $PROGRAM, with 300 new baskets held back by an urgent report, which waits
# at each of its 2,000 reads.
set -eu

awk 'BEGIN {
  for (i = 1; i <= 2000; i++) print "old" i, "add", "item" i, 1, 1
  print "u urgent cents 0"
  for (i = 1; i <= 2000; i++) print "u read 1"
  print "u finish"
  for (i = 1; i <= 300; i++) print "new" i, "add bread 1 5"
  for (i = 1; i <= 2000; i++) print "old" i, "commit"
  for (i = 1; i <= 300; i++) print "new" i, "commit"
}' > script

awk 'BEGIN {
  print "u waits to read item1"
  for (i = 1; i <= 300; i++) print "new" i, "waits to start, as u is urgent"
  for (i = 1; i <= 2000; i++) {
    print "old" i, "commits sale " i ": units 1, cents 1"
    if (i < 2000) print "u waits to read item" i + 1
  }
  print "u reports cents 2000, between 2000 and 2000, charged 0 of 0"
  for (i = 1; i <= 300; i++) print "new" i, "commits sale " 2000 + i ": units 1, cents 5"
}' > expected

"$PROGRAM" run shop script > out 2> err
cmp expected out || { echo "expected $(wc -l < expected) lines, and got $(wc -l < out)"; exit 1; }
