#!/bin/sh
# Four real processes edit one shared list through four boards, and retry when they're refused. A
# lost update would leave a part out.
set -eu

printf 'ann: create power\nann: commit\n' | "$PROGRAM" db run > /dev/null

work() {
  printf 'e: create %s\ne: link %s power 1\ne: commit\n' "$1" "$1" > "$1.script"
  retry "$1"
  for n in $(seq 25); do
    printf 'e: open %s\ne: part power %s 1\ne: commit\n' "$1" "$1-$n" > "$1.script"
    retry "$1"
  done
}

# Each refusal takes a commit by someone else, and there are fewer than 100 of those.
retry() {
  for _ in $(seq 100); do
    code=0
    "$PROGRAM" db run "$1.script" > /dev/null || code=$?
    if [ "$code" != 1 ]; then return "$code"; fi
  done
  return 1
}

workers=
for board in a b c d; do
  work "$board" &
  workers="$workers $!"
done
for worker in $workers; do wait "$worker"; done

[ "$("$PROGRAM" db expand a | grep -c '^  ')" = 100 ]
[ "$("$PROGRAM" db history power | grep -c edited)" = 100 ]

# They race again, each starting from the list's first revision and updating. A merge that dropped
# either side's edits would leave a part out.
merge() {
  for n in $(seq 25); do
    printf 'e: open power@1\ne: part power %s 2\ne: update\ne: commit\n' "$1-$n-new" > "$1.script"
    retry "$1"
  done
}

workers=
for board in a b c d; do
  merge "$board" &
  workers="$workers $!"
done
for worker in $workers; do wait "$worker"; done

[ "$("$PROGRAM" db expand a | grep -c '^  ')" = 200 ]
