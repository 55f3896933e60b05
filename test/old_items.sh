#!/bin/sh
# Runs days of a million scans of 5,000 items through the built program, $PROGRAM, on stores with 100,000
# items that are no longer sold. A day takes a second or two, or minutes if each read visits those.
set -eu

fail() { echo "$1"; failed=true; }
failed=false

awk 'BEGIN {
  for (i = 0; i < 100000; i++) print "past add old" i, 1, 250
  print "past commit"
}' | "$PROGRAM" run old_first > out 2> err

awk 'BEGIN {
  for (i = 0; i < 100000; i++) {
    print "past add old" i, 1, 250
    if (i % 20 == 0) print "past add item" i / 20, 1, 0
  }
  print "past commit"
}' | "$PROGRAM" run spread > out 2> err

# Runs a day on a copy of the store $1. Once in $3 scans, r takes the steps in $2, which commas separate.
day() {
  awk -v steps="$2" -v period="$3" 'BEGIN {
    step_count = split(steps, step, ",")
    for (i = 0; i < 1000000; i++) {
      if (i % period == 1000 % period) for (s = 1; s <= step_count; s++) print "r", step[s]
      print "lane" i % 12, "add item" (x = (x * 75 + 74) % 65537) % 5000, 1, 250
      if (i % 11 == 0) print "lane" i % 12, "commit"
    }
  }' > script

  rm -rf shop
  cp -R "$1" shop
  title=$(echo "$*" | cut -c 1-80)
  if (ulimit -t 20; exec "$PROGRAM" run shop script > out 2> err); then
    [ "$(grep -c '^r reports' out)" -eq $((1000000 / $3)) ] || fail "answers are missing: $title"
    [ "$(grep -c '^lane[0-9]* commits' out)" -eq 90910 ] || fail "sales are missing: $title"
  else
    fail "failed, or computed for over 20 s: $title"
  fi
}

day old_first 'report cents 5000,finish' 1000000
day spread 'report cents 5000,finish' 1000000

# The report counts units, or names half of the day's items.
named=$(awk 'BEGIN { for (i = 0; i < 2500; i++) printf " item%d", i * 2 }')
day old_first 'report units 40,finish' 1000000
day old_first "report cents 2000$named,finish" 1000000
day spread "report cents 2000$named,finish" 1000000

# Many reports come and go, and none has to wait.
day spread 'report cents 999999,read 60000,finish' 10
day old_first 'report cents 999999 old5 item7,read 2,finish' 10

! "$failed"
