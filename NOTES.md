# Notes

## Open questions
None.

## Rules that must always hold
1. My commit is refused if anything that my opened assembly reaches through unpinned links has
   changed since the moment at which it counts as opened. So I never overwrite a change that I
   haven't seen.
2. A change that my assembly reaches only through pinned links, or not at all, never disturbs it:
   it gets no new revision, and my commit isn't refused.
3. A committed revision always expands to the same parts and quantities.
4. A commit that I was told is done survives a crash or a power cut. Any other is saved whole or
   not at all, and a refused one changes nothing. A `run` never erases a commit that I was told is
   done, and one that it has shown survives a power cut, even after a disk failure.
5. A refusal shows me each list that changed, and a real path of unpinned links that leads to it.
6. No assembly contains itself, or links to something that isn't there.
7. My commit never changes or creates a list that my board, with my edits, doesn't reach through
   unpinned links. Other boards only get a revision by following what it changed.
8. A CR never makes an action of my script vanish unreported.
9. An update never loses an edit of mine, or undoes anyone else's.
10. If a change would refuse my commit, I can only commit over it after an update has shown it to me.
11. An update that clashes changes nothing.
12. A replacement never gains or loses a piece. My board's totals of OLD and NEW add up to what they
    did, and no other part's total changes. An update never doubles or loses the pieces that it moved.
13. I never commit a board with a part that I've replaced since opening it, unless I put it back myself.

## Other rules
- `open BOARD@REVISION` opens the board at the last moment when that revision was its latest. An
  update that succeeds moves that moment forward, and "opened" below means the newest such moment.
- `update REVISION` goes to the moment that `open` would take, even for the revision that's open. A
  revision that the board never had, or that's older than the open one, is a mistake.
- An entry is one part or one link, and a link's quantity and pin are one value. An update keeps each
  entry that I've left different from what was opened, and takes every other from the new moment.
- An entry clashes if my value and the new moment's differ from what was opened, and from each other.
  If they agree, it's no longer my edit.
- Parts that I've replaced are tied into one entry list by list, through any replacements that share a
  part there, whichever way they went. They stay tied after an update, or if I undo the replacement.
- A list that I created clashes if its name is taken at the new moment, even by the same contents, and
  even if I've unlinked it. Only `abort` gets past that.
- If someone else's board has taken my new board's name, an update to one of its revisions is that
  same clash, and not a mistake.
- An update shows the lines of a refusal at the new moment. So a list that someone else has only just
  linked appears as that link, with no line of its own.
- A cycle, or an edited list that the board no longer follows, doesn't stop an update.
- A clash leaves the board open and the script going. The exit code is 1, even if it's then settled.
- `replace` changes the lists that my board follows at that point, with my edits. It leaves alone a
  list that I've unlinked, even though that's still editable. A cycle doesn't stop it.
- A replacement is whole or not at all. Its mistakes are reported in this order: OLD and NEW are the
  same, my board has no OLD, a sum is too large for a list that it follows, OLD is beneath a pin.
- OLD counts as beneath a pin even if my board also follows the same list by another path.
- A `part` in any editable list stops that part from counting as replaced, throughout the board, and
  even if I then remove it again.
- A commit whose board holds a replaced part names the parts, and each one's lists, in sorted order. A
  list beneath a pin is named with its revision. A refusal and every other mistake come first.
- `diff` compares the totals of any two revisions, of one list or of two. Its exit code is 0 whether or
  not they differ.
- A board gets a new revision when a list that it follows changes.
- A list that the opened board reaches only through a pin can't be edited until it's unpinned, or
  opened itself.
- For conflicts, "reachable" is judged both before and after the engineer's edits. A list counts if
  it was reachable when the board was opened, and also if the commit edits it or starts to follow it.
- A pin freezes everything beneath it, including the lists that the pinned revision follows.
- A session can only link to lists that it created, or to lists and revisions that were committed
  before it opened. So a pin never includes the session's own edits.
- `pin` with no revision leaves a link that's already pinned as it is.
- A list stays editable for the rest of a session, even if the engineer then pins or unlinks it.
  What it's made to follow after that, by an edit or by an update, is editable too.
- A commit is a mistake if it would change or create a list that the board no longer follows, by any
  path. It saves nothing, and names all such lists, in the order of `list`. A list whose edits cancel
  out doesn't count. A conflict is reported ahead of this, and so is a cycle.
- A store that already holds such a commit is read as it was saved.
- A conflict's path is whole in the lists as they were opened, or whole in them with the engineer's
  edits, and never a mix. It starts at the board if there's such a path, and otherwise at an edited
  list, and it's a shortest one from there. Paths from the board come first, and then the shorter.
- A change counts as a conflict even if a later commit undid it.
- Edits that cancel out make no revision. A commit with no changes is still refused if the board has
  shifted, so it can serve to confirm a review.
- A refusal closes the board and discards its edits, and the script goes on.
- "This shifts" names only boards that are open in the same script, and that the commit revised.
- A mistake stops the script, and earlier commits stay. Committing a cycle of unpinned links is a
  mistake, and so is ending with a board open. A list may pin its own earlier revision.
- A script's lines end in LF, and are numbered by those. CRs at the end of a line are ignored. A CR
  with anything else after it on its line, even a space or in a comment, is a mistake. That line does
  nothing, and the CR is reported ahead of anything else that's wrong with it.
- An engineer has one board open at a time in a script.
- Names are single words, and case matters. A list's name has no `@`. Parts and lists have separate
  names. A list is never deleted or renamed.
- A stored part with an invisible character can't be set, or put back. So only `abort` undoes its
  removal or its replacement. An engineer's name may have such characters, and so may a comment.
- A quantity is a whole number from 1 to 2^63 - 1. Totals are exact at any size.
- `run` creates a store that's missing, and the other commands don't.
- A command that begins while a script is waiting for the journal waits behind it.
- A commit that was in progress at a crash, or at an exit with 3, may have been saved. `history` tells,
  after the next `run`.
- A damaged journal stops every command, and is never repaired. That includes one that ends before
  the commit that `last-commit` names, or that has two whole commits past it. Whatever a crash left
  after that commit is dropped, unless it's the whole of the next one, with its newline.
- A whole commit that's one past `last-commit`, and that links to what isn't there or makes a cycle, is
  damage to `run`.
- A store with no `last-commit` is read as far as its journal goes, and `run` gives it one. But its
  journal has to be empty or hold a commit, so that someone else's file of that name isn't erased.
- The first release's stores can be used as they are. It can't read one that this build has committed to.
