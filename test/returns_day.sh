#!/bin/sh
# Runs a million adds and refunds of 50,000 items on twelve lanes through the built program,
# $PROGRAM, with reports all the while. Audits each report against the sales that were printed before
# it, and then the store against them all.
set -eu

awk 'BEGIN {
  srand(1)
  split("report cents 100000,report cents 30000,urgent cents 0,urgent cents 20000", kinds, ",")
  for (step = 0; step < 1100000; step++) {
    phase = step % 10000
    if (phase == 0) print "r", kinds[1 + int(step / 10000) % 4]
    if (phase == 20 || phase == 40) print "r read 15000"
    if (phase == 60) print "r finish"

    lane = int(rand() * 12)
    if (is_open[lane] && rand() < 0.1) {
      print "lane" lane, (rand() < 0.95 ? "commit" : "abort")
      is_open[lane] = 0
    } else {
      print "lane" lane, (rand() < 0.45 ? "refund" : "add"), "item" int(rand() * 50000), 1, 50 + int(rand() * 500)
      is_open[lane] = 1
    }
  }
}' > script

"$PROGRAM" run shop script > out 2> err
tr -d , < out | awk '
  $2 == "commits" { sales++; units += $6; cents += $8; refunded_units += $13; refunded_cents += $15 }
  $2 == "waits" { waits++ }
  $3 == "refund" { refusals++ }
  $2 == "reports" {
    reports++
    low = $6; high = $8; allowance = $12
    if (low > cents || cents > high || high - low > allowance) { print "true total " cents ": " $0; exit 1 }
  }
  END {
    if (reports != 110 || waits == 0 || refusals == 0 || refunded_units == 0) {
      print reports " reports, " waits " waits, " refusals " refusals and " refunded_units " refunds"
      exit 1
    }
    print sales, units, cents, refunded_units, refunded_cents > "expected"
  }'

"$PROGRAM" show shop > shown
tr -d , < shown | awk '$1 == "in" { print $4, $6, $8, $13, $15 }' | diff expected -
if grep -e ' -' shown; then echo "those items are below zero"; exit 1; fi
