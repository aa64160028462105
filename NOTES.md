# Notes

## Rules that must always hold
1. My commit is refused if anything that my opened assembly reaches through unpinned links has
   changed since I opened it, or last updated. So I only commit over a change that I've been shown.
2. A change that my assembly reaches only through pinned links, or not at all, never disturbs it: it
   gets no new revision, and my commit isn't refused.
3. A committed revision always expands to the same parts and quantities.
4. A commit that I was told is done, or that a `run` has shown, survives a crash, a power cut, a
   disk failure and every later `run`. Any other is saved whole or not at all, and a refused one
   changes nothing.
5. A refusal shows me each list that changed, and a real path of unpinned links that leads to it.
6. No assembly contains itself, or links to something that isn't there.
7. My commit never changes or creates a list that my board, with my edits, doesn't reach through
   unpinned links. Other boards only get a revision by following what it changed.
8. A CR never makes an action of my script vanish unreported.
9. An update never loses an edit of mine, or undoes anyone else's. One that clashes changes nothing.
10. A replacement never gains or loses a piece. My board's totals of OLD and NEW add up to what they
    did, and no other part's total changes. An update never doubles or loses the pieces that it
    moved.
11. I never commit a board with a part that I've replaced since opening it, unless I put it back
    myself.

## Other rules

### Names and scripts
- Names are single words that are compared exactly, so case matters, and look-alikes differ. A
  list's name has no `@`. Parts and lists have separate names. A list is never deleted or renamed.
- A quantity is a whole number from 1 to 2^63 - 1. Totals are exact at any size.
- Lines are numbered by their LFs, and CRs at the end of one are ignored. A CR with anything else
  after it, even a space or in a comment, is reported ahead of the line's other mistakes.
- A stored part with an invisible character can't be put back, so only `abort` undoes its removal or
  its replacement.
- `diff` exits with 0 whether or not the totals differ.

### Editing
- A list that the board reaches only through a pin can't be edited until it's unpinned. Once
  editable, a list stays so until the board is closed, and so does all that it comes to follow.
- I can only link to lists that I created, or to lists and revisions that were committed by the
  moment that I opened. So a pin never includes my own edits. A list may pin its own earlier
  revision.
- `pin` with no revision leaves a link that's already pinned as it is.

### Committing
- A change refuses my commit if its list was reachable when I opened the board, or if I edit that
  list or start to follow it. It counts even if a later commit undid it.
- Edits that cancel out aren't changes. A commit with no changes makes no revision, but is still
  refused if the board has shifted, so it can confirm a review.
- A refusal's path is whole in the lists as they were opened, or whole in them with my edits. It's a
  shortest one from the board, or if there's none, from an edited list. Paths from the board come
  first, and then the shorter.
- A refusal comes ahead of any mistake. Then come a cycle, edited lists that the board no longer
  follows, and replaced parts, in that order. The last two name every such list or part, sorted, and
  a list beneath a pin is named with its revision.
- "This shifts" names only boards that are open in the same script, and that the commit revised.

### Updating
- `update REVISION` takes the revision that's open, or a later one of the board's. Any other is a
  mistake.
- A link's quantity and pin are one value. An entry that both sides changed to the same value is no
  longer my edit.
- A list that I created, even my board, clashes once its name is taken, whatever the contents, and
  even if I've unlinked it or the update names a revision. Only `abort` gets past that.
- A list that someone else has only just linked appears as that link, with no line of its own.
- A cycle, or an edited list that the board no longer follows, doesn't stop an update.
- A clash makes the exit code 1, even if it's then settled.

### Replacing
- `replace` changes the lists that my board follows at that point, with my edits, even if they form
  a cycle. It leaves alone a list that I've unlinked.
- Its mistakes are reported in this order: OLD and NEW are the same, my board has no OLD, a sum is
  too large, OLD is beneath a pin. The last counts even if my board also follows that list by
  another path.
- Replacements that share a part in a list tie all their parts there, whichever way they went. Those
  stay tied after an update, or if I undo the replacement. Edits by hand tie nothing, and nor does
  someone else's replacement.
- A `part` in any editable list stops that part from counting as replaced, throughout the board, and
  even if I then remove it again.

### Crashes, damage and waiting
- A commit that was in progress at a crash, or at an exit with 3, may have been saved. `history`
  tells, after the next `run`.
- Whatever a crash left past `last-commit` is dropped, unless it's the whole of the next commit,
  with its newline. If that one links to what isn't there or makes a cycle, it's damage to `run`.
- Two whole commits past `last-commit` are damage. Damage stops every command, and is never
  repaired.
- A store with no `last-commit` is read as far as its journal goes, and `run` gives it one. But its
  journal has to be empty or hold a commit, so that someone else's file of that name isn't erased.
- A command that begins while a script is waiting for the journal waits behind it.
