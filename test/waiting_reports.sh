#!/bin/sh
# Runs days of a million scans through the built program, $PROGRAM, while 10,000 reports pile up behind
# an abandoned basket of gum. A day takes about a second, or minutes if each scan visits each report.
set -eu

fail() { echo "$1"; failed=true; }
failed=false

# Each report takes the steps in $1, which commas separate. The lanes scan $2 items, and the lines in $3
# come in every hundred scans.
day() {
  awk -v steps="$1" -v items="$2" -v also="$3" 'BEGIN {
    step_count = split(steps, step, ",")
    also_count = split(also, line, ",")
    print "gone add gum 1 99"
    for (i = 0; i < 1000000; i++) {
      if (i % 100 == 0) for (s = 1; s <= step_count; s++) print "r" i, step[s]
      if (i % 100 < also_count) print line[1 + i % 100]
      print "lane" i % 12, "add item" i % items, 1, 5
      if (i % 11 == 0) print "lane" i % 12, "commit"
    }
  }' > script

  rm -rf shop
  if (ulimit -t 20; exec "$PROGRAM" run shop script > out 2> err); then
    [ "$(grep -c '^r[0-9]* reports' out)" -eq 10000 ] || fail "answers are missing: $*"
    [ "$(grep -c '^lane[0-9]* commits' out)" -eq 90910 ] || fail "sales are missing: $*"
  else
    fail "failed, or computed for over 20 s: $*"
  fi
}

day 'report cents 0 gum,finish' 5000 ''
day 'report cents 0,finish' 5000 ''

! "$failed"
