#!/bin/sh
# Four loops of real readers overlap on one store, and a one-edit script has to get in among them.
set -eu

awk 'BEGIN {
  print "e: create power\ne: commit"
  for (b = 0; b < 1000; b++) print "e: create b" b "\ne: link b" b " power 1\ne: commit"
  for (n = 1; n <= 1000; n++) print "e: open power\ne: part power cap " n "\ne: commit"
}' | "$PROGRAM" db run > /dev/null

# The script's wait is counted in reads, so that a slow machine doesn't fail the test.
read_until_committed() {
  for _ in $(seq 40); do
    [ "$("$PROGRAM" db expand b0 | paste -sd ,)" = "b0@2001,  cap 1000" ]
    touch "began-$1"
    if [ -e committed ]; then return 0; fi
  done

  touch "gave-up-$1"
}

readers=
for reader in 1 2 3 4; do
  read_until_committed $reader &
  readers="$readers $!"
done

for _ in $(seq 300); do
  if [ -e began-4 ]; then break; fi
  sleep 0.1
done

printf 'ann: open b1\nann: part b1 fuse 2\nann: update\nann: commit\n' | "$PROGRAM" db run > out
touch committed
for reader in $readers; do wait "$reader"; done

[ "$(tail -n 1 out)" = "ann: committed b1@2002" ]
[ -z "$(ls | grep gave-up)" ]
