#!/bin/sh
# Runs large stores of several shapes through each command. SCALE multiplies the first two.
set -eu
boards=1000
edits=$((500 * ${SCALE:-1}))
depth=$((50000 * ${SCALE:-1}))
pinned=3000
revisions=3000

# For a command that takes a fraction of a second. The limit is on CPU time.
quickly() { (ulimit -t $((3 * ${SCALE:-1})); exec "$PROGRAM" "$@"); }

# Runs a command, and fails unless it exits with this code.
exits_with() {
  wanted=$1
  shift
  code=0
  "$@" || code=$?
  [ $code = "$wanted" ]
}

# Half of the boards follow a power section of 100 parts, and half pin it.
awk -v boards=$boards -v edits=$edits 'BEGIN {
  print "e: create power"
  for (p = 0; p < 100; p++) print "e: part power p" p " 1"
  print "e: commit\ne: create all"
  for (b = 0; b < boards; b++) {
    print "e: subassembly all b" b " 1\ne: link b" b (b % 2 ? " power" : " power@1") " 1"
    for (p = 0; p < 100; p++) print "e: part b" b " q" p " 1"
  }
  print "e: commit"
  for (n = 1; n <= edits; n++) print "e: open b1\ne: part power cap " n "\ne: commit"
}' | "$PROGRAM" wide run > /dev/null

[ "$("$PROGRAM" wide expand all | grep cap)" = "  cap $((edits * boards / 2))" ]
[ "$("$PROGRAM" wide expand all@3 | grep cap)" = "  cap $((boards / 2))" ]
[ "$("$PROGRAM" wide history b1 | grep -c followed)" = $edits ]
[ "$("$PROGRAM" wide history b0)" = "b0@2 by e: created" ]
[ "$("$PROGRAM" wide show all | grep -c following)" = $boards ]

# A change at the bottom of a long chain shifts the top.
awk -v depth=$depth 'BEGIN {
  print "e: create n0"
  for (n = 1; n <= depth; n++) print "e: subassembly n" (n - 1) " n" n " 1"
  print "e: commit\ntop: open n0\ne: open n" depth "\ne: part n" depth " cap 7"
  print "e: commit\ntop: commit"
}' | exits_with 1 "$PROGRAM" deep run > out

[ "$(tail -n 1 out | tr ' ' '\n' | grep -c '>')" = $depth ]
[ "$("$PROGRAM" deep expand n0 | grep cap)" = "  cap 7" ]
[ "$("$PROGRAM" deep list | grep -c @2)" = $((depth + 1)) ]

# A pin at the top cuts off an edit of every list in the chain, and the mistake names them all.
awk -v depth=$depth 'BEGIN {
  print "e: open n0"
  for (n = 1; n <= depth; n++) print "e: part n" n " fuse 1"
  print "e: pin n0 n1\ne: commit"
}' | exits_with 2 quickly deep run 2> out

names=$(seq $depth | sed 's/^/n/' | LC_ALL=C sort | paste -sd , - | sed 's/,/, /g')
[ "$(cat out)" = "assemblies: line $((depth + 3)): n0 no longer follows these edited lists: $names" ]

# That edit of every list is carried past the change at the bottom. Then it's committed, and an
# update that stops short of it spends nothing on those lists' paths.
awk -v depth=$depth 'BEGIN {
  print "e: open n0@1"
  for (n = 1; n <= depth; n++) print "e: part n" n " fuse 1"
  print "e: update\ne: commit"
}' | quickly deep run > out

[ "$(sed -n 3p out)" = "    part cap: none -> 7" ]
[ "$(printf 'e: open n0@1\ne: update 2\ne: abort\n' | quickly deep run)" = "$(head -n 3 out)" ]
[ "$(quickly deep diff n0@1 n0 | paste -sd ,)" = "n0@1 -> n0@3,  cap: none -> 7,  fuse: none -> $depth" ]

# A part is replaced in every list of the chain.
printf 'e: open n0\ne: replace fuse cap\ne: commit\n' | quickly deep run > out
[ "$(sed -n 's/^  in n\(.*\): 1$/\1/p' out)" = "$(seq $depth | LC_ALL=C sort)" ]
[ "$(quickly deep expand n0 | paste -sd ,)" = "n0@4,  cap $((depth + 7))" ]

# That ties two parts in every list, and someone else's replacement clashes at the bottom.
printf 'mine: open n0\nmine: replace cap mlcc\ne: open n%s\ne: replace cap film\ne: commit
mine: update\nmine: abort\n' $depth | exits_with 1 quickly deep run > out

[ "$(tail -n 2 out | head -n 1)" = "    part cap: 8 -> none, clashes with my replacement" ]

# A pin brings a replaced part back in every list, and the mistake names them all.
printf 'e: create top\ne: part top cap 1\ne: replace cap mlcc\ne: link top n0@4 1\ne: commit\n' \
  | exits_with 2 quickly deep run > /dev/null 2> out

[ "$(tr , '\n' < out | grep -c ' n[0-9]*@4$')" = $depth ]

# Each board is pinned at a commit of its own, and all follow one library, which never changes.
awk -v size=$pinned 'BEGIN {
  print "e: create library"
  for (s = 0; s < size; s++) print "e: subassembly library s" s " 1\ne: part s" s " cap 1"
  print "e: commit"
  for (b = 0; b < size; b++) print "e: create b" b "\ne: link b" b " library 1\ne: commit"
  print "e: create all"
  for (b = 0; b < size; b++) print "e: link all b" b "@" (b + 2) " 1"
  print "e: commit"
}' | "$PROGRAM" pinned run > /dev/null

[ "$(quickly pinned expand all | grep cap)" = "  cap $((pinned * pinned))" ]

# Every one of those pins stops a replacement.
printf 'e: open all\ne: replace cap fuse\n' | exits_with 2 quickly pinned run 2> out
[ "$(tr , '\n' < out | grep -c 'all -> b')" = $pinned ]

# A board with many parts and links follows one small list through many revisions.
awk -v revisions=$revisions 'BEGIN {
  print "e: create board"
  for (s = 0; s < 20000; s++) print "e: subassembly board s" s " 1\ne: part board p" s " 1"
  print "e: commit"
  for (n = 1; n <= revisions; n++) print "e: open s0\ne: part s0 cap " n "\ne: commit"
}' | "$PROGRAM" busy run > /dev/null

[ "$(quickly busy history board | grep -c 'followed s0$')" = $revisions ]

# An engineer steps through every revision of that small list.
awk -v revisions=$revisions 'BEGIN {
  print "e: open s0@1\ne: part s0 fuse 1"
  for (n = 1; n <= revisions; n++) print "e: update " (n + 1)
  print "e: abort"
}' | quickly busy run > out

[ "$(grep -c '^    part cap' out)" = $revisions ]

# Every one of the board's parts clashes.
awk 'BEGIN {
  print "mine: open board\ne: open board"
  for (s = 0; s < 20000; s++) print "mine: part board p" s " 2\ne: part board p" s " 3"
  print "e: commit\nmine: update\nmine: abort"
}' | exits_with 1 quickly busy run > out

[ "$(grep -c ': 1 -> 3, clashes with my 2$' out)" = 20000 ]
[ "$(quickly busy diff board@1 board | grep -c ': 1 -> 3$')" = 20000 ]

# Whatever a store's shape, no query takes much longer than reading it.
for query in show expand history; do
  for pair in wide:all deep:n0 pinned:all busy:board; do
    quickly "${pair%:*}" $query "${pair#*:}" > /dev/null
  done
done
