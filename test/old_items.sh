#!/bin/sh
# Runs days of a million scans of 5,000 items through the built program, $PROGRAM, on stores with 100,000
# items that are no longer sold. A day takes a second or two, or minutes if each read visits those.
set -eu
. "$(dirname "$0")/support/days.sh"

awk 'BEGIN {
  for (i = 0; i < 100000; i++) print "past add old" i, 1, 250
  print "past commit"
}' | "$PROGRAM" run old_first > out 2> err

awk 'BEGIN {
  for (i = 0; i < 100000; i++) {
    print "past add old" i, 1, 250
    if (i % 20 == 0) print "past add item" i / 20, 1, 0
  }
  print "past commit"
}' | "$PROGRAM" run spread > out 2> err

# Runs a day on a copy of the store $1. Once in $3 scans, r takes the steps in $2, which commas separate.
day() {
  awk -v steps="$2" -v period="$3" 'BEGIN {
    step_count = split(steps, step, ",")
    for (i = 0; i < 1000000; i++) {
      if (i % period == 1000 % period) for (s = 1; s <= step_count; s++) print "r", step[s]
      print "lane" i % 12, "add item" next_random() % 5000, 1, 250
      if (i % 11 == 0) print "lane" i % 12, "commit"
    }
  }

  # A linear congruential generator, which gives each number below 65,536 once before it repeats. It
  # scatters the scans on both sides of a waiting report. Unlike rand(), it is the same in every awk.
  function next_random() { return state = (state * 75 + 74) % 65537 }' > script

  rm -rf shop
  cp -R "$1" shop
  timed_day "$(echo "$*" | cut -c 1-80)" r $((1000000 / $3))
}

day old_first 'report cents 5000,finish' 1000000
day spread 'report cents 5000,finish' 1000000

# The report counts units, or names half of the day's items.
named=$(awk 'BEGIN { for (i = 0; i < 2500; i++) printf " item%d", i * 2 }')
day old_first 'report units 40,finish' 1000000
day old_first "report cents 2000$named,finish" 1000000
day spread "report cents 2000$named,finish" 1000000

# Many reports come and go, and none has to wait.
day spread 'report cents 999999,read 60000,finish' 10
day old_first 'report cents 999999 old5 item7,read 2,finish' 10
