# assemblies

This command keeps every revision of a motherboard maker's parts lists, and lets several engineers
edit them at once. Boards share subassemblies, so one engineer's change can alter a board that
another is still reviewing. When that happens, the second engineer's commit is refused, and they're
shown the path to the change.

- A **list** is a named parts list. It holds parts and links, each with a quantity.
- A **link** makes one list a subassembly of another. It *follows* that list's latest revision.
- A **pin** holds a link at one revision instead, and freezes everything beneath it.
- A **board** is the list that an engineer opens, and any list can be one. They can edit it, and the
  lists that it follows at any depth.
- A **revision** is a list as one commit left it. It has that commit's number, so `power@4` is from
  commit 4. A list gets a new revision when it's edited, or when a list that it follows gets one.

## Try it

Build the command, and play [examples/boards.txt](examples/boards.txt) into a new store, which is
the folder `data`:

    $ stet build -o tmp/assemblies
    $ tmp/assemblies data run examples/boards.txt
    ann: committed atlas@1 power@1 vrm@1
    bob: committed borealis@2
    cy: committed legacy@3

That makes three boards which share a power section, `power`, and its voltage regulator, `vrm`.
Atlas and borealis follow the power section, and legacy has it pinned. Now each engineer opens a
board:

    $ cat examples/conflict.txt
    # Three engineers open three boards, and no two of them edit the same list.
    ann: open atlas
    bob: open borealis
    cy: open legacy
    ann: part vrm cap-10uF 6
    bob: part borealis fan-header 4
    cy: part legacy fan-header 1
    ann: commit
    bob: commit
    cy: commit
    $ tmp/assemblies data run examples/conflict.txt
    ann: committed atlas@4 borealis@4 power@4 vrm@4
      this shifts borealis, which bob has open
    bob: refused, because borealis has shifted
      borealis -> power -> vrm: changed by ann in commit 4
    cy: committed legacy@5

Ann's change reached bob's board, so he was refused. The pin kept it away from cy's. A refusal
closes the board and discards its edits, so bob makes his again. This time an `update` shows him
what changed and brings it in, and then he can commit:

    $ cat examples/retry.txt
    # Bob reopens the revision that he had, makes his edit again, and updates before he commits.
    bob: open borealis@2
    bob: part borealis fan-header 4
    bob: update
    bob: commit
    $ tmp/assemblies data run examples/retry.txt
    bob: updated borealis@4
      borealis -> power -> vrm: changed by ann in commit 4
        part cap-10uF: 4 -> 6
    bob: committed borealis@6

## Queries

These commands only read. A NAME means that list's latest revision, and NAME@REVISION picks another.

| Command | What it prints |
|-|-|
| `assemblies STORE list` | The latest revision of every list |
| `assemblies STORE show NAME` | The list's own parts and links |
| `assemblies STORE expand NAME` | The total of each part at any depth, with quantities multiplied down the links |
| `assemblies STORE history NAME` | Each revision up to that one, with who made it and how |
| `assemblies STORE diff NAME NAME` | Each part whose total differs between two revisions, even of different lists |

For example:

    $ tmp/assemblies data history borealis
    borealis@2 by bob: created
    borealis@4 by ann: followed power
    borealis@6 by bob: edited
    $ tmp/assemblies data diff borealis@2 borealis
    borealis@2 -> borealis@6
      cap-10uF: 16 -> 24
      fan-header: none -> 4

## Scripts

`assemblies STORE run [SCRIPT]` plays a file, or standard input, a line at a time. It's the only
command that creates a missing store. A line is `ENGINEER: ACTION`, and a word that begins with `#`
starts a comment. Engineers can be interleaved in one script, with one board open each.

| Action | What it does |
|-|-|
| `create BOARD`, `open BOARD` | Opens a new list, or any existing one |
| `open BOARD@REVISION` | Opens it as of the last moment when that revision was its latest |
| `part LIST PART QUANTITY`, `remove LIST PART` | Sets or removes a part |
| `subassembly LIST NEW QUANTITY` | Creates an empty list, which LIST follows |
| `link LIST CHILD[@REVISION] QUANTITY`, `unlink LIST CHILD` | Sets or removes a link. It's pinned if it names a revision |
| `pin LIST CHILD[@REVISION]`, `unpin LIST CHILD` | Pins a link, by default to the revision that was opened, or lets it follow again |
| `replace OLD NEW` | Swaps one part for another in the board and every list that it follows. Where a list has both, they're added |
| `review` | Expands the board as it was opened, with this engineer's edits |
| `update [REVISION]` | Moves the board to the store's latest commit, or to where `open` would put that revision, and keeps this engineer's edits |
| `commit`, `abort` | Closes the board, with or without saving |

| Exit code | What it means |
|-|-|
| 1 | A commit was refused or an update clashed. The script went on to its end |
| 2 | There's a mistake in the script or on the command line. A script stops there, and its earlier commits stay |
| 3 | A file can't be read or written, or the store is damaged |

It's a mistake to end a script with a board open, or to commit a list that would contain itself
through unpinned links. It's also a mistake to commit an edit that a `pin` or an `unlink` has cut
off from the board. Such a commit saves nothing.

Lines end in LF or CR LF, and a CR inside a line is a mistake. So is one of these invisible
characters in a new list's name, the part in `part` or the NEW of `replace`: U+00A0, U+00AD, U+2000
to U+200B, U+202F, U+205F, U+2060, U+3000 and U+FEFF. The message gives the first one's code. You
can still `remove` or `replace` a stored part that has one.

### Updating

An update saves nothing. It prints the lines that a refusal would have, each with the parts and
links that differ. If both sides have changed a part or a link, to different values, the update
*clashes* and the board stays as it was. It also clashes if someone has taken the name of your new
list.

    bob: can't update atlas
      atlas -> power -> vrm: changed by ann in commit 4
        part cap-10uF: 4 -> 6, clashes with my 5

To settle a part or a link, undo your edit, update, and edit it again.

### Replacing a part

A replacement makes ordinary edits, and prints how many of OLD each changed list held. It's a
mistake, and changes nothing, if OLD is NEW, if the board has no OLD, if a sum would pass 2^63 - 1,
or if any OLD is beneath a pin. Unpin, repin or unlink what the message names, and try again.

A later link, pin or update can bring OLD back. Committing a board that holds a part which you've
replaced since opening it is a mistake, at any depth, pinned or not, and even with nothing to save.
A part stops counting as replaced once you put it back yourself, by `part` or as the NEW of a
`replace`.

In each list that your `replace` changed, OLD and NEW are *tied* until the board is closed, and an
update takes them as one entry. It does the same with a chain, such as a with b, and then b with c.
If each side has left the tied parts different from what was opened, and from each other, the update
clashes. Each that the other side changed then ends in `, clashes with my replacement`, unless it
has a clash of its own. To settle that, put those parts back as they were opened, and update.

## The store's files

`STORE/journal` has a checksummed line for each commit, with the whole of each list that it edited.
Every command replays it into memory, so time and memory grow with the store's history. With 1,000
boards and 5 million revisions, a command took 0.5 s and 150 MB.

Several processes can use one store at once, and queries that start later don't hold up a script.
**Don't let an older build use a store at the same time as this one,** because they don't take the
same locks. A store that an older build wrote opens as it is, but the first release can't read one
that this build has committed to.

A commit is reported once its number is saved in `STORE/last-commit`, which the code calls the
*mark*. So a journal that has lost its end is reported as damaged. `run` keeps a whole commit that's
one past `last-commit`, whether a crash or a restored copy left it, and the queries leave it out
until then. To be sure that it's on the disk, `run` writes the journal afresh, which takes room for
a second copy.

Back up the two files together, while nobody is committing. Hard links, as from `cp -al`, don't make
a backup: the two stores share one journal, so a commit to either can turn up in the other, or leave
it damaged. To carry on from a journal alone, remove `last-commit`. The numbers of any lost
revisions will then be used again.

## What's proved

The proofs are about one process: its store in memory, and the calls that it makes on the files.
They cover calls that finish, and rely on what Stet's libraries claim. "Opened" means the moment
that `open` took, or that the last update moved to. src/guarantees.stet states SPEC.md's three
rules.

- **Refusals.** A commit is refused if someone has since edited a list that the opened board reached
  through unpinned links. The lists that the commit edits, and those that they follow, are judged in
  the same way, and no other edit gets it refused. The refusal names just the changed lists, each
  with a real and shortest path.
- **Revisions.** A commit revises the lists that it edits and all that follow them, and none that
  reaches those only through a pin. An expansion has exactly the assembly's totals, and no later
  commit changes a revision's.
- **Commits.** A new commit only changes lists that its board then reaches through unpinned links.
  No list ever contains itself through unpinned links, or links to something that isn't there.
- **Edits.** An edit changes just the part or link that it names, and leaves every other list alone,
  apart from a new subassembly.
- **Updates.** An update clashes just when both sides have changed a part, a link or a group of tied
  parts to different values, or a new list's name is taken. Then no open board changes. Otherwise it
  keeps your edits and everyone else's, and never mixes two sides' quantities of tied parts. It
  finds the same changed lists as a refusal would, each with just the entries that differ.
- **Replacements.** A replacement that succeeds moves the board's whole total of OLD to NEW, and
  changes no other total. One that fails changes nothing. No commit is accepted while its board
  holds a replaced part.
- **Saving.** An accepted commit is written just as it was proposed, and is only reported once it's
  synced and its number has then been saved. One that isn't accepted adds nothing. A record reads
  back as it was written, and a journal with fewer commits than `last-commit` counts is rejected.
- **Scripts.** A line that has a CR inside it is always rejected.

## What's only tested

These jobs aren't proved, and every rule above depends on the first of them.

- **Scripts and output:** splitting a script into lines, reading a line as the right action, keeping
  an edit for the later lines, rejecting invisible characters, all that's printed and its order, and
  the exit codes.
- **Opening and editing:** that `open` accepts whatever exists, which lists can be edited, which
  edits are accepted, which revision `pin` takes by default, and that a new subassembly starts empty
  under a free name.
- **Searches:** that an expansion always finishes, that a cycle which is reported is real, and that
  a replacement, or the search for a replaced part, looks in no list outside the board.
- **Queries:** `list`, `show`, `history` and `diff`.
- **Files and processes:** splitting the journal into records, telling those from what a crash left,
  repairing the files, reading `last-commit` and older stores, locking, and all that happens across
  processes and crashes.

The tests compare random, interleaved engineers with a plain model of the rules. They simulate
kills, power cuts, failing disks and damaged files, and the scripts in test/ run real processes that
race, and large stores under time limits.

Two things are checked on every run. Each journal line's checksum and number are checked as it's
replayed, and so is the checksum of `last-commit`. An expansion panics if it meets the lists in an
order that would leave some uncounted.

## Working on it

`stet test` runs the tests, and `stet prove` the proofs. [NOTES.md](NOTES.md) has the rules that
must always hold, and the finer ones that aren't given here.

Start reading at src/main.stet, which hands a script's lines to runner.stet. That keeps a session
for each open board (session.stet and session/), and commits through store.stet. A module's tests
are beside it, the whole command's are in src/command/, and those of the store's files are in
src/store/.
