#!/bin/sh
# Runs a conflict through the built program, $PROGRAM, on a real disk.
set -eu

"$PROGRAM" db run > out <<END
ann: create atlas
ann: subassembly atlas power 2
ann: part power cap 4
ann: commit
END

code=0
"$PROGRAM" db run >> out <<END || code=$?
ann: open atlas
bob: open power
bob: part power cap 5
bob: commit
ann: commit
END
[ "$code" = 1 ]

diff - out <<END
ann: committed atlas@1 power@1
bob: committed atlas@2 power@2
  this shifts atlas, which ann has open
ann: refused, because atlas has shifted
  atlas -> power: changed by bob in commit 2
END

# A copy by hard links shares the journal, and running it mustn't erase the original's commit.
cp -al db copy
printf 'bob: open power\nbob: part power cap 6\nbob: commit\n' | "$PROGRAM" db run > /dev/null
"$PROGRAM" copy run < /dev/null
[ "$("$PROGRAM" db expand power | paste -sd ,)" = "power@3,  cap 6" ]
