#!/bin/sh
# Loops of real readers overlap on one store, and a one-edit script has to get in among them.
set -eu

awk 'BEGIN {
  print "e: create power\ne: commit"
  for (b = 0; b < 1000; b++) print "e: create b" b "\ne: link b" b " power 1\ne: commit"
  for (n = 1; n <= 1000; n++) print "e: open power\ne: part power cap " n "\ne: commit"
}' | "$PROGRAM" db run > /dev/null

expand() { "$PROGRAM" db expand b0; }
review() { printf 'e: open b0\ne: review\ne: abort\n' | "$PROGRAM" db run; }

# The script's wait is counted in reads, so that a slow machine doesn't fail the test.
read_until_committed() {
  for _ in $(seq 40); do
    [ "$($1 | sed 1d)" = "  cap 1000" ]
    touch "$1.began"
    if [ -e "$1.committed" ]; then return 0; fi
  done

  touch "$1.gave-up"
}

for reader in expand review; do
  loops=
  for _ in 1 2 3 4; do
    read_until_committed $reader &
    loops="$loops $!"
  done

  for _ in $(seq 300); do
    if [ -e $reader.began ]; then break; fi
    sleep 0.1
  done

  printf 'ann: open b1\nann: part b1 %s 2\nann: update\nann: commit\n' $reader \
    | "$PROGRAM" db run > /dev/null
  touch $reader.committed
  for loop in $loops; do wait "$loop"; done
  [ ! -e $reader.gave-up ]
done

[ "$("$PROGRAM" db expand b1 | paste -sd ,)" = "b1@2003,  cap 1000,  expand 2,  review 2" ]
