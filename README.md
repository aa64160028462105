# assemblies

A versioned parts store that validates edits by whole assembly. Boards share subassemblies, through
links that either follow the latest revision or are pinned to one. A commit's stamp travels upward
through the unpinned links, and an engineer whose opened board it reaches is refused, and shown the
path to the change.

## Try it

    stet build -o tmp/assemblies
    tmp/assemblies data run examples/boards.txt

That makes three boards in the folder `data`. Atlas and borealis follow a shared power section, and
legacy has it pinned. In [examples/conflict.txt](examples/conflict.txt), three engineers open them,
and ann changes a regulator in the power section:

    $ tmp/assemblies data run examples/conflict.txt
    ann: committed atlas@4 borealis@4 power@4 vrm@4
      this shifts borealis, which bob has open
    bob: refused, because borealis has shifted
      borealis -> power -> vrm: changed by ann in commit 4
    cy: committed legacy@5
    $ tmp/assemblies data history borealis
    borealis@2 by bob: created
    borealis@4 by ann: followed power
    $ tmp/assemblies data expand borealis@2
    borealis@2
      atx-24pin 2
      cap-10uF 16
      mosfet 8
      socket-sp5 2
    $ tmp/assemblies data show legacy
    legacy@5
      part fan-header 1
      link power@1 1 pinned
    $ tmp/assemblies data diff borealis@2 borealis
    borealis@2 -> borealis@4
      cap-10uF: 16 -> 24

A revision has the number of the commit that made it, and a name alone means the latest. `list`
prints the latest revision of every list. `diff` compares the totals of any two revisions, even of
different lists.

## Scripts

`assemblies STORE run [SCRIPT]` plays a file, or standard input, a line at a time. A line is
`ENGINEER: ACTION`, and a word that begins with `#` starts a comment. Lines end in LF or CR LF, and a
CR inside a line is a mistake. Engineers can be interleaved in one script, and several processes can
use one store at once.

| Action | What it does |
|-|-|
| `create BOARD`, `open BOARD` | Opens a new list, or any existing one |
| `open BOARD@REVISION` | Opens it as of the last moment when that revision was its latest |
| `part LIST PART QUANTITY`, `remove LIST PART` | Sets or removes a part, in the board or a list that it follows at any depth |
| `subassembly LIST NEW QUANTITY` | Creates an empty list, which LIST follows |
| `link LIST CHILD[@REVISION] QUANTITY`, `unlink LIST CHILD` | Sets or removes a link. It's pinned if it names a revision |
| `pin LIST CHILD[@REVISION]`, `unpin LIST CHILD` | Pins a link, by default to the revision that was opened, or lets it follow again |
| `replace OLD NEW` | Swaps one part for another in the board and every list that it follows. Where a list has both, they're added |
| `review` | Expands the board as it was opened, with this engineer's edits |
| `update [REVISION]` | Moves the board to the store's latest commit, or to where `open` would put that revision, and keeps this engineer's edits |
| `commit`, `abort` | Closes the board, with or without saving |

It's a mistake if the part in `part`, the NEW of `replace` or a new list's name has one of these
invisible characters: U+00A0, U+00AD, U+2000 to U+200B, U+202F, U+205F, U+2060, U+3000 or U+FEFF. The
message gives the first one's code. A store that already has such names still works, and you can `remove`
or `replace` such a part. Other look-alikes, such as a Latin and a Cyrillic a, stay different names.

A commit may only change or create the board, and lists that the board follows once the edits are
made. Committing an edit that a `pin` or an `unlink` has cut off is a mistake, and saves nothing.

A replacement makes ordinary edits, and prints how many of OLD each changed list held. It's a mistake,
and changes nothing, if OLD is NEW, if the board has no OLD, or if a sum would pass 2^63 - 1. So it is
if any OLD is beneath a pin, where it would stay. Unpin, repin or unlink what the message names, and
try again. In legacy, `replace mosfet fet` says:

    mosfet can't be replaced in vrm@1, beneath these pins: legacy -> power@1

A later link, pin or update can bring OLD back. Committing a board that holds a part which you've
replaced since opening it is a mistake, at any depth, pinned or not, and even with nothing to save:

    atlas still holds these replaced parts: cap-10uF in vrm@1; mosfet in power, vrm@1

A part stops counting as replaced once you put it back yourself, by `part` or as the NEW of a `replace`.

An update saves nothing. It prints the lines that a refusal would have, each with the parts and links
that differ. After the two examples above, `open atlas@1`, `part vrm mosfet 3` and `update` print:

    bob: updated atlas@4
      atlas -> power -> vrm: changed by ann in commit 4
        part cap-10uF: 4 -> 6

If both sides have changed a part or a link, to different values, the update clashes and the board
stays as it was. So it does if someone has taken the name of a new list. To settle a part or a link,
undo the edit, update, and edit it again.

    bob: can't update atlas
      atlas -> power -> vrm: changed by ann in commit 4
        part cap-10uF: 4 -> 6, clashes with my 5

In each list that a replacement changed, OLD and NEW count as one entry until the board is closed. So
does a chain, such as a with b, and then b with c. If each side has left those parts different from what
was opened, and from each other, the update clashes. Each of them that the other side changed then ends
in `, clashes with my replacement`, unless it has a clash of its own. The same replacement on both sides
merges. Only your own `replace` ties parts together: a `remove` and a `part` don't, and nor does someone
else's replacement. To settle such a clash, put those parts back as they were opened, and update.

The exit code is 1 if a commit was refused or an update clashed, 2 for a mistake in the script or on
the command line, and 3 if a file can't be read or written, or the store is damaged.

## How it's stored

`STORE/journal` has a checksummed line for each commit, with the whole of each list that it edited.
Every command replays it into memory, so time and memory grow with the store's history. With 1,000
boards and 5 million revisions, a command took 0.5 s and 150 MB.

A command that's starting holds the journal's lock while it reads the bytes, and not while it replays
them. Starting a script, `open`, `update` and `commit` wait only for readers that had already begun.

A commit is reported once its number is saved in `STORE/last-commit`. So a journal that has lost its
end is reported as damaged. `run` keeps a whole commit that's one past `last-commit`, whether a crash
or a restored copy left it, and other commands leave it out until then. To be sure that it's on the
disk, `run` writes the journal afresh, which takes room for a second copy.

Back up the two files together, while nobody is committing. Hard links, as from `cp -al`, don't make a
backup: the two stores share one journal, so a commit to either can turn up in the other, or leave it
damaged. To carry on from a journal alone, remove `last-commit`. The numbers of any lost revisions will
then be used again.

## What's proved

These hold for the store in one process's memory, and for the calls that it makes on the journal.
They cover calls that finish, and don't rule out a panic. src/guarantees.stet states SPEC.md's three
rules. "Opened" means the moment that `open` took, or that the last update moved to.

They all depend on three jobs that are only tested: reading a line as the right action, keeping an
edit or a replacement for the script's later lines, and printing a result.

**Which commits are refused**
- A commit is refused if, since its board was opened, someone has edited a list that the board then
  reached through unpinned links, at any depth.
- Each list that the commit edits, and each that those follow, is judged in the same way as the board.
  No other edit gets a commit refused.
- A commit only overwrites a list that's still as it was when the board was opened.
- A commit is judged by the engineer's own board, from the moment that it was opened. A list only
  counts as edited if the engineer has left it different.

**Editing**
- An edit changes just the part or link that it names, and leaves other lists alone. The exception is
  the new list of a `subassembly`: that it starts empty, and never overwrites a list of the same name,
  is only tested.
- Which edits are accepted, and which revision `pin` takes by default, are only tested.

**Which lists a commit may change**
- Each list that a new commit changes or creates is its board, or one that the board reaches through
  unpinned links once the commit is in.
- Committing an edit of any other list is a mistake, which names just those lists, in sorted order. It
  always names at least one, and a conflict or a cycle is reported ahead of it. That old stores with
  such commits still open is only tested.

**What a refusal shows**
- It names at least one list. It names every changed list that the board or an edited list leads to,
  and no other.
- Each path is real: it's whole in the lists as they were opened, or whole with the engineer's edits.
  It starts at the board if any such path does, and it's a shortest one. The order of the lines, that
  none is repeated, and the full list of commits on each, are only tested.

**Opening a revision, and updating**
- `open` and `update` take the last commit at which the named revision was the board's latest, or with
  no revision, the store's latest. Nothing but an update moves that moment. That `open` accepts every
  board and revision that exists is only tested.
- An update's revision is a mistake just when the board never had it, or it's older than the open one.
- After an update, the engineer sees each part and link that they changed as they left it, and each
  that others changed as the new moment has it. Their new lists stay, and no other entry changes.
- It clashes just when both sides have changed a part, a link or a group of tied parts, to different
  values, or a new list's name is taken. Then every open board stays as it was.
- A replacement ties OLD and NEW, and all that's tied to either, in just the lists that it changed. No
  edit or update changes the ties. After an update, a group of tied parts is all as one side left it,
  and the other side either left it as it was opened, or left it the same.
- An update reports each list that a refusal at the new moment would name, with just the parts and
  links that differ, and their values. That every clash is shown and marked, and which lists are
  editable afterwards, are only tested. So is `diff`.

**Replacing a part**
- Straight after a replacement, the board has no OLD, pinned or not. NEW has both totals, and no other
  part's total changes.
- It changes just the lists that it reports, and only OLD and NEW in those. Each is reported with the
  quantity of OLD that it held. Their order, and that none is repeated, are only tested.
- It looks in every list of the board. That it looks in no other, and so changes none, is only tested.
- It's a mistake just when OLD is NEW, it finds no OLD, it finds OLD beneath a pin, or a sum would pass
  the largest quantity. Then nothing changes. What the mistake names is only tested.
- OLD then counts as replaced, through any update, until a `part` sets it or it's the NEW of a
  replacement. When a commit is accepted, even with nothing to save, the board's latest revision has no
  such part, at any depth, pinned or not.
- A commit whose board holds one is a mistake, which comes after a refusal and every other mistake. It
  names each such part with each list that's found to hold it, and at least one. That only the board's
  own lists are searched is only tested.

**Revisions**
- A commit revises the lists that it edits and all that follow them, and none that reaches those only
  through a pin or not at all. No earlier commit gains or loses a revision, or changes its contents.
- Nothing in an assembly changes between one of its revisions and the next.
- An expansion or a review has exactly the assembly's parts, with the quantities multiplied down its
  links. So a committed revision has the same totals after any later commits. That it always finishes
  with an answer is only tested.
- No list ever contains itself through unpinned links, or links to a list or revision that isn't
  there. Every commit that's saved or replayed is checked for both, and the check is proved to miss
  none. It only reports a cycle for a commit with a new unpinned link. That the cycle is real is only
  tested.

**Saving**
- A commit that's accepted is added to the journal and to memory just as it was proposed, and is only
  reported once it's synced and its number has then been saved. One that's refused, empty or flawed
  adds nothing to either.
- A journal with fewer commits than `last-commit` counts is rejected, and isn't cut. That the number
  reads back as it was saved is only tested.
- A journal isn't cut if a whole commit was found past `last-commit`, and that number only catches up
  once the journal has been saved afresh. Finding the commit, and what's saved, are only tested.
- A record reads back as it was written, and replaying it adds just that commit. Splitting the file
  into records, and telling those from what a crash left, is only tested. So is all that happens across
  processes and crashes.

**Scripts**
- A CR inside a line is always reported as a mistake, and CRs at its end never count as inside.
  Splitting a script into lines, and stopping at the mistake, are only tested.

The proofs rely on what Stet's libraries claim of graphs, big numbers, JSON and files.

## What's checked at run time

- An expansion panics if it meets the lists in an order that would leave some uncounted.
- Each line of the journal has its checksum and its number checked as it's replayed. `last-commit`
  has a checksum too.

## What's only tested

- Three engineers are interleaved at random, in shared and separate runners, and take every action.
  Their reviews, replacements, updates, commits and refusals are compared with a plain model, and so
  are `list`, `show`, `expand`, `history` and a `diff` of every revision.
- Saving, replaying and locking are tested under simulated kills, power cuts and disk failures, with
  real processes that race, and on a journal that the first release wrote. Journals are also cut short
  and overwritten at random, and `last-commit` is set back in a store and in its hard-linked copy.
- That readers don't hold off a script is tested in simulation, and with real readers that overlap.
- `show`, `expand` and `history` have time limits on large stores of four shapes, and `update`,
  `replace` and `diff` on two of those.
- Each printable character from U+0080 to U+FFFF is tried wherever an action takes a name, to see that
  just the invisible ones are rejected, and only in a new name.
- Scripts with random mixes of actions, comments and line ends are run through the command. The rest
  of parsing, the wording of errors and the exit codes have example tests.
