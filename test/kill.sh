#!/bin/sh
# Kills the built program, $PROGRAM, in the middle of an endless script, several times on one store.
# Each sale is one tea and one jam, while another basket stays open on the tea and on some oil.
set -eu

fail() { echo "$1"; exit 1; }

endless_script() {
  awk 'BEGIN { while (1) print "b add tea 9 50\nb add oil 1 30\na add tea 1 50\na add jam 1 70\na commit" }'
}

sales=0
for round in 1 2 3 4 5; do
  : > out
  endless_script | "$PROGRAM" run shop > out 2> err &
  pid=$!

  # The later rounds fill the log enough for a checkpoint, with basket b open.
  tries=0
  while [ "$(wc -l < out)" -lt $((round * 60000)) ]; do
    tries=$((tries + 1))
    if [ "$tries" -gt 1200 ]; then
      kill -9 "$pid" || true
      fail "the run made too few sales: $(cat err)"
    fi
    sleep 0.05
  done

  kill -9 "$pid"
  wait
  printed=$((sales + $(wc -l < out)))

  "$PROGRAM" show shop > shown
  sales=$(sed -n 's/^in all: sales \([0-9]*\),.*/\1/p' shown)
  [ "$sales" -ge "$printed" ] || fail "$printed sales were printed, but $sales were kept"
  diff - shown <<END
jam: units $sales, cents $((sales * 70))
tea: units $sales, cents $((sales * 50))
in all: sales $sales, units $((sales * 2)), cents $((sales * 120))
END
done
