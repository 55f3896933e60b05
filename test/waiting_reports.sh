#!/bin/sh
# Runs days of a million scans through the built program, $PROGRAM, while 10,000 reports pile up behind
# an abandoned basket of gum. A day takes about a second, or minutes if each scan visits each report.
set -eu
. "$(dirname "$0")/support/days.sh"

# Each report takes the steps in $1, which commas separate. The lanes scan $2 items, and the lines in $3
# come in every hundred scans. If there's a $4, the store has met that item before the gum.
day() {
  awk -v steps="$1" -v items="$2" -v also="$3" 'BEGIN {
    step_count = split(steps, step, ",")
    also_count = split(also, line, ",")
    print "gone add gum 1 99"
    for (i = 0; i < 1000000; i++) {
      if (i % 100 == 0) for (s = 1; s <= step_count; s++) print "r" i, step[s]
      if (i % 100 < also_count) print line[1 + i % 100]
      print "lane" i % 12, "add item" i % items, 1, 5
      if (i % 11 == 0) print "lane" i % 12, "commit"
    }
  }' > script

  rm -rf shop
  [ -z "${4-}" ] || printf 'past add %s 1 7\npast commit\n' "$4" | "$PROGRAM" run shop > out 2> err
  timed_day "$*" 'r[0-9]*' 10000
}

day 'report cents 0 gum,finish' 5000 ''
day 'report cents 0,finish' 5000 ''

# The reports have read an item before they wait, or don't wait but are never finished.
day 'report cents 0,finish' 5000 '' figs
day 'report units 0 figs gum,finish' 5000 '' figs
day 'report cents 99,read 1' 5000 ''

# The lanes are busy with an item that the reports have yet to read, or with the one that they wait for.
day 'report cents 0 gum item0,finish' 2 ''
day 'report cents 98,finish' 5000 "$(yes 'x add gum 1 99,x commit' | head -n 40 | paste -sd , -)"

# Other reports come and go, which are charged for scans or hold baskets back.
day 'report cents 0 gum,finish' 50 's report cents 999999,s read 50,x add item1 1 5,x commit,s finish'
day 'report cents 0 gum,finish' 50 'u urgent cents 0 item1,u finish'
