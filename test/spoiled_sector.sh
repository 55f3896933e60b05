#!/bin/sh
# Runs 100,000 sales through the built program, $PROGRAM, and then fills the last sector that the log
# uses with 0xFF. Each command has to find every sale, or refuse the store and leave it as it is.
set -eu

awk 'BEGIN { for (i = 0; i < 100000; i++) print "a add tea 1 50\na commit" }' > script
"$PROGRAM" run shop script > out 2> err

# od prints 16 bytes on each line.
sector=$(od -An -v -tx1 shop/sales.0 | awk '/[1-9a-f]/ { last = NR } END { print int((last - 1) / 32) }')
head -c 512 /dev/zero | LC_ALL=C tr '\0' '\377' |
  dd of=shop/sales.0 bs=512 seek="$sector" conv=notrunc 2> err
cp -R shop spoiled

for command in show run show run; do
  status=0
  echo 'r report cents 0' | "$PROGRAM" "$command" shop > out 2> err || status=$?
  if [ "$status" -eq 2 ] && [ ! -s out ]; then
    diff -r spoiled shop
  elif [ "$status" -ne 0 ] || ! grep -qw 'cents 5000000' out; then
    echo "$command exited with $status: $(cat out)"
    exit 1
  fi
done
