# assemblies

A versioned parts store that validates edits by whole assembly. Boards share subassemblies, through
links that either follow the latest revision or are pinned to one. A commit's stamp travels upward
through the unpinned links, and an engineer whose opened board it reaches is refused, and shown the
path to the change.

## Try it

    stet build -o tmp/assemblies
    tmp/assemblies data run examples/boards.txt

That makes three boards in the folder `data`. Atlas and borealis follow a shared power section, and
legacy has it pinned. In [examples/conflict.txt](examples/conflict.txt), three engineers open them,
and ann changes a regulator in the power section:

    $ tmp/assemblies data run examples/conflict.txt
    ann: committed atlas@4 borealis@4 power@4 vrm@4
      this shifts borealis, which bob has open
    bob: refused, because borealis has shifted
      borealis -> power -> vrm: changed by ann in commit 4
    cy: committed legacy@5
    $ tmp/assemblies data history borealis
    borealis@2 by bob: created
    borealis@4 by ann: followed power
    $ tmp/assemblies data expand borealis@2
    borealis@2
      atx-24pin 2
      cap-10uF 16
      mosfet 8
      socket-sp5 2
    $ tmp/assemblies data show legacy
    legacy@5
      part fan-header 1
      link power@1 1 pinned

A revision has the number of the commit that made it, and a name alone means the latest. `list`
prints the latest revision of every list.

## Scripts

`assemblies STORE run [SCRIPT]` plays a file, or standard input, a line at a time. A line is
`ENGINEER: ACTION`, and a word that begins with `#` starts a comment. Engineers can be interleaved in
one script, and several processes can use one store at once.

| Action | What it does |
|-|-|
| `create BOARD`, `open BOARD` | Opens a new list, or any existing one |
| `part LIST PART QUANTITY`, `remove LIST PART` | Sets or removes a part, in the board or a list that it follows at any depth |
| `subassembly LIST NEW QUANTITY` | Creates an empty list, which LIST follows |
| `link LIST CHILD[@REVISION] QUANTITY`, `unlink LIST CHILD` | Sets or removes a link. It's pinned if it names a revision |
| `pin LIST CHILD[@REVISION]`, `unpin LIST CHILD` | Pins a link, by default to the revision that was opened, or lets it follow again |
| `review` | Expands the board as it was opened, with this engineer's edits |
| `commit`, `abort` | Closes the board, with or without saving |

The exit code is 1 if a commit was refused, 2 for a mistake in the script or on the command line, and
3 if a file can't be read or written, or the store is damaged.

## How it's stored

`STORE/journal` has a checksummed line for each commit, with the whole of each list that it edited.
Every command replays it into memory, so time and memory grow with the store's history. With 1,000
boards and 5 million revisions, a command took 0.5 s and 150 MB.

## What's proved

These hold for the store in memory. src/guarantees.stet states the first three.
- A commit is refused if, since its board was opened, someone has edited a list that the board then
  reached through unpinned links, at any depth.
- It isn't refused over any other edit, unless the commit itself edits that list, or edits or
  follows one that reached it through unpinned links.
- A commit only replaces a list that's still as it was when the board was opened.
- No commit changes the parts and links that a list had at any earlier commit. Multiplying those out
  into a revision's totals is only tested.
- A refused commit adds nothing to the journal, and the store only accepts one after syncing it.

## What's only tested

- Drafting edits, expansions, conflict paths and the check for cycles are compared with a plain model,
  on random interleavings of three engineers.
- Saving, replaying and locking are tested under simulated kills, power cuts and disk failures, and
  with real processes that race.
- Parsing and printing have example tests.

Dangling links and cycles are checked at run time, on every commit that's saved or replayed.
