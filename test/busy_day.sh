#!/bin/sh
# Runs a million scans of 50,000 items on twelve lanes through the built program, $PROGRAM, with
# reports all the while, and audits each report against the sales that were printed before it.
set -eu

awk 'BEGIN {
  srand(1)
  split("report cents 100000,report cents 30000,urgent cents 0,urgent cents 20000", kinds, ",")
  for (step = 0; step < 1100000; step++) {
    phase = step % 10000
    if (phase == 0) print "r", kinds[1 + int(step / 10000) % 4]
    if (phase == 20 || phase == 40) print "r read 15000"
    if (phase == 60) print "r finish"

    lane = int(rand() * 12)
    if (scans[lane] > 0 && rand() < 0.1) {
      if (rand() < 0.95) { print "lane" lane, "commit"; sales++; sold += cents[lane] }
      else print "lane" lane, "abort"
      scans[lane] = cents[lane] = 0
    } else {
      item = int(rand() * 50000)
      price = 50 + item % 500
      print "lane" lane, "add", "item" item, 1, price
      scans[lane]++
      if (rand() < 0.05) print "lane" lane, "void", "item" item, 1, price
      else cents[lane] += price
    }
  }
  print sales, sold > "expected"
}' > script

"$PROGRAM" run shop script > out 2> err
tr -d , < out | awk '
  $2 == "commits" { sold += $8 }
  $2 == "waits" { waits++ }
  $2 == "reports" {
    reports++
    low = $6; high = $8; allowance = $12
    if (low > sold || sold > high || high - low > allowance) { print "true total " sold ": " $0; exit 1 }
  }
  END { if (reports != 110 || waits == 0) { print reports " reports and " waits " waits"; exit 1 } }'

"$PROGRAM" show shop | tr -d , | awk '$1 == "in" { print $4, $8 }' | diff expected -
