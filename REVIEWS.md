# Reviews

## 2027-01-08, at 7e72313

I found no bug. Three gaps in the rules could hurt a user, and are below for the owner to decide.

### What I tried
- 2,292 random scripts of three engineers, with every action, against a model of my own. They made
  40,000 commits, 31,000 replacements, 28,000 refusals and 9,000 clashes. Outputs, exit codes and
  expansions of old revisions all agreed. Of a conflict's path, only the last list was compared.
- Odd text: a byte-order mark, quotes, backslashes, emoji, NUL, bad UTF-8, a 30 MB name, and numbers
  that are too large. I also piped `list` into `run` on the same store.
- The journal and `last-commit`, each cut or changed at every byte. All 668 were reported and left alone.
- A store that's reached through a link, or is replaced, cut or removed while a script is running.
- Six racing writers, killed 240 times. None of their 2,586 reported commits was lost.
- 2,000 boards that each pin a different revision of a library of 2,000 lists. Expanding them all
  took 1.3 s and 580 MB. 2,000 replacements, and a `diff` of 6,000 levels at the largest quantity, each
  took under a second.

### For the owner to decide
Each case starts from a new store with this commit:

    ann: create atlas
    ann: subassembly atlas vrm 1
    ann: part vrm old 4
    ann: commit

**1. A replaced part can come back and be committed, with no line that names it.** Rule 13 says
"never without my knowing", but the ticket makes a replacement ordinary edits, and README.md warns of
this. The first way is an open question in NOTES.md:

    ann: open atlas
    ann: replace old new
    bob: open vrm
    bob: subassembly vrm filter 1
    bob: part filter old 2
    bob: commit
    ann: update
    ann: commit

The update's only entry is `link filter: none -> 1 following`. The exit code is 0, and atlas@3 has
`new 4` and `old 2`. The second way isn't in that question, and needs nobody else, since a pin leaves
out the session's own edits:

    ann: open atlas
    ann: subassembly atlas power 1
    ann: link power vrm 2
    ann: replace old new
    ann: review
    ann: pin power vrm
    ann: commit

The review shows just `new 12`, and the pin prints nothing. The exit code is 0, and atlas@2 has `new 4`
and `old 8`. Should a commit say so when the board holds a part that this session replaced?

**2. An update can double or lose the pieces that a replacement moved, with no clash.**

    ann: open atlas
    ann: replace old new
    bob: open vrm
    bob: replace old other
    bob: commit
    ann: update
    ann: commit

The exit code is 0, and atlas@3 has `new 4` and `other 4`: eight pieces where both engineers meant
four. If bob writes `part vrm new 4` in place of his `replace`, his eight pieces become just `new 4`.
The update does show bob's entries, and this is what ordinary edits would do, as the ticket asks.
Should it clash when someone else has changed OLD or NEW in a list where I replaced them?

**3. A copy of a store that's made the wrong way can cost the latest commit.** In each of these, bob
commits `part vrm old 5` as vrm@2.
- Put back the `last-commit` from before that, as a backup made during his commit could. The next `run`
  erases his commit without a word, and gives its number to another, so vrm@2 then had `old 6`.
  README.md does say to back up while nobody is committing.
- Before his commit, and with nobody committing, make a copy by hard links: `cp -al data copy`.
  Afterwards, run an empty script on the copy. It exits with 0, and erases his commit from the shared
  journal. Then `list` on the original says "the store's journal is damaged at commit 2".

Both look like a crash to the program. Should it warn of a whole record that it drops, or keep it aside?
