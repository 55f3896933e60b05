#!/bin/sh
# Runs `show` again and again while a run of the built program, $PROGRAM, sells as fast as it can.
# Each sale is one tea and one jam, while another basket stays open on the tea.
set -eu

fail() { echo "$1"; exit 1; }

"$PROGRAM" run shop < /dev/null 2> err

# These sales fill the log enough for about five checkpoints.
total=1000000
{
  awk -v total="$total" 'BEGIN {
    for (i = 0; i < total; i++) print "b add tea 9 50\na add tea 1 50\na add jam 1 70\na commit"
  }' | "$PROGRAM" run shop > /dev/null 2> err && echo 0 > status || echo 1 > status
} &
trap wait EXIT

sales=0
is_last=false
until "$is_last"; do
  [ ! -e status ] || is_last=true
  "$PROGRAM" show shop > shown || fail "show failed after $sales sales"
  earlier=$sales
  sales=$(sed -n 's/^in all: sales \([0-9]*\),.*/\1/p' shown)
  [ "$sales" -ge "$earlier" ] || fail "show went back from $earlier sales to $sales"
  [ "$sales" -eq 0 ] || diff - shown <<END
jam: units $sales, cents $((sales * 70))
tea: units $sales, cents $((sales * 50))
in all: sales $sales, units $((sales * 2)), cents $((sales * 120))
END
done

wait
[ "$(cat status)" -eq 0 ] || fail "the run failed: $(cat err)"
[ "$sales" -eq "$total" ] || fail "$total sales were made, but $sales were shown"

# Without those checkpoints, the log would be over 20 MB.
size=$(cat shop/* | wc -c)
[ "$size" -lt 10000000 ] || fail "the store takes $size bytes"
