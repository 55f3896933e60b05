#!/bin/sh
# Runs a million scans of 50,000 items on twelve lanes through the built program, $PROGRAM, while
# reports are loosened and tightened. Audits each report against the sales and the allowance that
# were last printed before it.
set -eu

awk 'BEGIN {
  srand(1)
  for (step = 0; step < 1100000; step++) {
    phase = step % 10000
    if (phase == 0) print "r", (step % 20000 ? "urgent" : "report"), "cents 20000"
    if (phase == 20) print "r read 50000"
    if (phase == 2000) print "r finish"
    if (step % 100 == 50) print "r allow", int(rand() * 200000)

    lane = int(rand() * 12)
    if (is_open[lane] && rand() < 0.1) {
      print "lane" lane, (rand() < 0.95 ? "commit" : "abort")
      is_open[lane] = 0
    } else {
      print "lane" lane, (rand() < 0.2 ? "refund" : "add"), "item" int(rand() * 50000), 1, 50 + int(rand() * 500)
      is_open[lane] = 1
    }
  }
}' > script

"$PROGRAM" run shop script > out 2> err
tr -d , < out | awk '
  BEGIN { allowance = 20000 }
  $2 == "commits" { cents += $8 }
  $2 == "waits" { waits++ }
  $2 == "now" { changes++; allowance = $4 }
  $3 == "allow" { refusals++ }
  $2 == "has" { misses++ }
  $2 == "reports" {
    reports++
    low = $6; high = $8
    if (low > cents || cents > high || high - low > allowance || $12 != allowance) {
      print "true total " cents ", allowance " allowance ": " $0
      exit 1
    }
    allowance = 20000
  }
  END {
    if (reports != 110 || waits == 0 || changes == 0 || refusals == 0 || changes + refusals + misses != 11000) {
      print reports " reports, " waits " waits, " changes " changes, " refusals " refusals and " misses " misses"
      exit 1
    }
  }'
