# Reviews

## 2027-01-08, at 7e72313

I found no bug. Three gaps in the rules could hurt a user, and are below for the owner to decide.

### What I tried
- 2,292 random scripts of three engineers, with every action, against a model of my own. They made
  40,000 commits, 31,000 replacements, 28,000 refusals and 9,000 clashes. Outputs, exit codes and
  expansions of old revisions all agreed. Of a conflict's path, only the last list was compared.
- Odd text: a byte-order mark, quotes, backslashes, emoji, NUL, bad UTF-8, a 30 MB name, and numbers
  that are too large. I also piped `list` into `run` on the same store.
- The journal and `last-commit`, each cut or changed at every byte. All 668 were reported and left alone.
- A store that's reached through a link, or is replaced, cut or removed while a script is running.
- Six racing writers, killed 240 times. None of their 2,586 reported commits was lost.
- 2,000 boards that each pin a different revision of a library of 2,000 lists. Expanding them all
  took 1.3 s and 580 MB. 2,000 replacements, and a `diff` of 6,000 levels at the largest quantity, each
  took under a second.

### For the owner to decide
Each case starts from a new store with this commit:

    ann: create atlas
    ann: subassembly atlas vrm 1
    ann: part vrm old 4
    ann: commit

**1. A replaced part can come back and be committed, with no line that names it.** Rule 13 says
"never without my knowing", but the ticket makes a replacement ordinary edits, and README.md warns of
this. The first way is an open question in NOTES.md:

    ann: open atlas
    ann: replace old new
    bob: open vrm
    bob: subassembly vrm filter 1
    bob: part filter old 2
    bob: commit
    ann: update
    ann: commit

The update's only entry is `link filter: none -> 1 following`. The exit code is 0, and atlas@3 has
`new 4` and `old 2`. The second way isn't in that question, and needs nobody else, since a pin leaves
out the session's own edits:

    ann: open atlas
    ann: subassembly atlas power 1
    ann: link power vrm 2
    ann: replace old new
    ann: review
    ann: pin power vrm
    ann: commit

The review shows just `new 12`, and the pin prints nothing. The exit code is 0, and atlas@2 has `new 4`
and `old 8`. Should a commit say so when the board holds a part that this session replaced?

**2. An update can double or lose the pieces that a replacement moved, with no clash.**

    ann: open atlas
    ann: replace old new
    bob: open vrm
    bob: replace old other
    bob: commit
    ann: update
    ann: commit

The exit code is 0, and atlas@3 has `new 4` and `other 4`: eight pieces where both engineers meant
four. If bob writes `part vrm new 4` in place of his `replace`, his eight pieces become just `new 4`.
The update does show bob's entries, and this is what ordinary edits would do, as the ticket asks.
Should it clash when someone else has changed OLD or NEW in a list where I replaced them?

**3. A copy of a store that's made the wrong way can cost the latest commit.** In each of these, bob
commits `part vrm old 5` as vrm@2.
- Put back the `last-commit` from before that, as a backup made during his commit could. The next `run`
  erases his commit without a word, and gives its number to another, so vrm@2 then had `old 6`.
  README.md does say to back up while nobody is committing.
- Before his commit, and with nobody committing, make a copy by hard links: `cp -al data copy`.
  Afterwards, run an empty script on the copy. It exits with 0, and erases his commit from the shared
  journal. Then `list` on the original says "the store's journal is damaged at commit 2".

Both look like a crash to the program. Should it warn of a whole record that it drops, or keep it aside?

## 2027-01-08, at b19a323

I found one bug: commands that only read can hold off a commit for minutes. I saw no wrong answer and
no lost data. The three gaps above still stand, and there's a fourth below.

### Bug: a commit waits for as long as two readers keep going
Make a store of the size that README.md measures, with 1,000 boards and 5 million revisions:

    awk 'BEGIN {
      print "e: create power\ne: commit"
      for (b = 0; b < 1000; b++) print "e: create b" b "\ne: link b" b " power 1\ne: commit"
      for (n = 1; n <= 5000; n++) print "e: open power\ne: part power cap " n "\ne: commit"
    }' | tmp/main data run > /dev/null

Expand every board, two at a time, as a report for purchasing might. Meanwhile, commit one edit:

    tmp/main data list | xargs -P 2 -n 1 tmp/main data expand > report &
    sleep 2
    printf 'ann: open b1\nann: part b1 fuse 2\nann: commit\n' | tmp/main data run

**The right answer** is a commit within a second or two. README.md says that several processes can use
one store at once. Ann's script takes 0.3 s alone, and so does each `expand`.

**What it did:** the script took **165 s**, and only got through once all 1,001 expansions had ended,
though nearly all of them began after it. With three and four readers it also waited for the whole
report, 105 s and 85 s. Each commit was then saved, with exit code 0.
- It prints `waiting for the lock on data/journal: end the run that has it`, with advice about WASI.
  But no other run lasts even a second, so there's none to end.
- A board that's already open waits in the same way, at `commit`.
- It needn't be a large store. With 200 boards and 1,000 edits, an `expand` takes 15 ms, and four loops
  of those held off the script until I stopped them, 18 s later.
- One loop of readers didn't hold it up, and nor did four with 50 boards and 200 edits. A busy writer
  didn't hold up a reader, or another writer.

### What else I tried
- 1,078 random runs of four engineers, each in a live process of their own, against a model of my own.
  They made 26,000 commits, 26,000 refusals and 28,000 updates. All 73,000 conflict paths were whole,
  shortest, in order and shown once, with the right commits. Each update marked the right number of
  clashes, and `history` and `show` agreed.
- A write that fails at each byte of a commit, in a new store and an old one. Each exited with 3 and
  saved nothing, and the same script then worked. Output that's closed or full also exits with 3.
- SIGINT, SIGTERM and SIGHUP with a board open. Nothing was saved. A reader that's suspended as it
  loads holds off `run` until it's resumed, and `run` says what it's waiting for after 10 s.
- A diverged copy, of the same size or longer, written over the store while a board was open. All 14
  were reported, even where the last records matched.
- Stores written by the builds at 63b1b2b and 93f0238, with edits that the board no longer follows.
  Every old revision read as before, also after a `replace`, an `update` and a `commit`.
- Lists named `-5V`, `--` and `--help`, a store named `list`, a store inside another, a path that
  isn't UTF-8, and scripts from a FIFO and from /dev/stdin. A journal that's a symbolic link out of its
  store is refused with 3.

### For the owner to decide
**4. An invisible character makes a different part, which `replace` leaves behind.** Here `<NBSP>` is a
no-break space, U+00A0, as a name that's pasted from a supplier's page may have:

    ann: create atlas
    ann: part atlas cap 1
    ann: subassembly atlas vrm 1
    ann: part vrm cap<NBSP> 4
    ann: replace cap new
    ann: review
    ann: commit

The exit code is 0. The replacement reports just `in atlas: 1`, and the review shows `new 1` and what
looks like `cap  4`. That follows from names being compared exactly. Should such a character in a name
be a mistake, as a control character is?
