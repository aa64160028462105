// Which commits are refused or are mistakes, and what a review and a refusal show.
import server/scenarios { read_file, run_command, write_file }
import ../main {
  change_power, conflict, failed, play, printed, stopped, with_boards,
  with_regulator_pinned_and_followed,
}

test "a shared change refuses the board that follows it, and not the pinned one" with scenarios {
  with_boards(() => {
    expect play(conflict) == printed(
      [
        "ann: committed atlas@4 borealis@4 power@4 vrm@4",
        "  this shifts borealis, which bob has open",
        "bob: refused, because borealis has shifted",
        "  borealis -> power -> vrm: changed by ann in commit 4",
        "cy: committed legacy@5",
      ],
      exit_code: 1,
    )
  })
}

test "a refusal's path starts at an edited list, if the board never led to the change"
    with scenarios {
  with_boards(() => {
    outcome = play("""
      ann: open atlas
      ann: unlink atlas power
      ann: link power legacy 1
      bob: open legacy
      bob: part legacy led 1
      bob: commit
      ann: commit
      """)
    expect outcome == printed(
      [
        "bob: committed legacy@4",
        "ann: refused, because atlas has shifted",
        "  power -> legacy: changed by bob in commit 4",
      ],
      exit_code: 1,
    )
  })
}

test "a change that was undone still counts" with scenarios {
  with_boards(() => {
    outcome = play("""
      bob: open borealis
      ann: open vrm
      ann: remove vrm mosfet
      ann: commit
      cy: open vrm
      cy: part vrm mosfet 2
      cy: commit
      bob: commit
      """)
    expect outcome.exit_code == 1
    expect outcome.stdout.ends_with("vrm: changed by ann in commit 4, cy in commit 5\n")
  })
}

test "an engineer reviews their own edits, and nobody else's" with scenarios {
  with_boards(() => {
    write_file(
      "edits",
      """
        ann: open vrm
        bob: open vrm
        ann: remove vrm mosfet
        ann: review
        bob: review
        ann: abort
        bob: commit
        """,
    )
    expect run_command("db run edits") == printed([
      "ann: reviewed vrm",
      "  cap-10uF 4",
      "bob: reviewed vrm",
      "  cap-10uF 4",
      "  mosfet 2",
      "bob: nothing to commit, and vrm hasn't shifted",
    ])
  })
}

test "an old revision is reviewed as it was, and can't be committed over" with scenarios {
  with_boards(() => {
    expect play(change_power) == printed(["bob: committed atlas@4 borealis@4 power@4 vrm@4"])
    expect play("ann: open atlas@1\nann: part vrm mosfet 3\nann: review\nann: commit") == printed(
      [
        "ann: reviewed atlas",
        "  atx-24pin 1",
        "  cap-10uF 8",
        "  mosfet 6",
        "  socket-am5 1",
        "ann: refused, because atlas has shifted",
        "  atlas -> power: changed by bob in commit 4",
        "  atlas -> power -> vrm: changed by bob in commit 4",
      ],
      exit_code: 1,
    )

    // Naming the latest revision opens the store as it is now, with what came after that revision.
    expect play("cy: open legacy@3\ncy: link legacy vrm@4 1\ncy: commit")
      == printed(["cy: committed legacy@5"])
  })
}

test "an edit that a pin hid from the review isn't given to other boards" with scenarios {
  with_boards(() => {
    outcome = play("""
      ann: open atlas
      ann: part vrm cap-10uF 6
      ann: pin atlas power
      ann: review
      ann: commit
      cy: create later
      cy: commit
      """)
    expect outcome == stopped(
      ["ann: reviewed atlas", "  atx-24pin 1", "  cap-10uF 8", "  mosfet 4", "  socket-am5 1"],
      "line 5: atlas no longer follows these edited lists: vrm",
    )

    expect run_command("db list")
      == printed(["atlas@1", "borealis@2", "legacy@3", "power@1", "vrm@1"])
  })
}

test "a commit names each edited list that its board has let go of, and saves nothing"
    with scenarios {
  (actions, names) = each(
    ("pin atlas power; part vrm cap-10uF 6", "vrm"),
    ("unlink atlas power; remove vrm mosfet; part power fuse 1", "power, vrm"),
    ("subassembly atlas typo 1; unlink atlas typo", "typo"),
    // The links end up as they began.
    ("link atlas legacy 1; part legacy led 1; unlink atlas legacy", "legacy"),
    // An edited list follows these two, but the board doesn't. `list` puts a@1 before a-b@1.
    ("subassembly vrm a-b 1; subassembly vrm a 1; pin power vrm", "a, a-b, vrm"),
  )
  lines = ("open atlas; {actions}; commit").split_text("; ").map(action => "ann: {action}")
  with_boards(() => {
    saved = read_file("db/journal")
    expect play(lines.join("\n"))
      == failed(2, "line {lines.size}: atlas no longer follows these edited lists: {names}")
    expect read_file("db/journal") == saved
  })
}

test "any path at the commit will do, and edits that cancel out need none" with scenarios {
  with_boards(() => {
    outcome = play("""
      ann: open atlas
      ann: pin atlas power
      ann: part vrm cap-10uF 6
      ann: unpin atlas power
      ann: commit
      ann: open atlas
      ann: part power fuse 1
      ann: remove power fuse
      ann: pin atlas power
      ann: part vrm mosfet 3
      ann: link atlas vrm 1
      ann: review
      ann: commit
      """)
    expect outcome == printed([
      "ann: committed atlas@4 borealis@4 power@4 vrm@4",
      "ann: reviewed atlas",
      "  atx-24pin 1",
      "  cap-10uF 18",
      "  mosfet 7",
      "  socket-am5 1",
      "ann: committed atlas@5 borealis@5 power@5 vrm@5",
    ])
  })
}

test "a conflict or a cycle is reported ahead of a list that was let go of" with scenarios {
  with_boards(() => {
    expect play("ann: open atlas\nann: pin atlas power\nann: link vrm power 1\nann: commit")
      == failed(2, "line 4: vrm would contain itself: vrm -> power -> vrm")

    outcome = play("""
      ann: open atlas
      bob: open borealis
      ann: part vrm cap-10uF 6
      ann: pin atlas power
      bob: part power fuse 1
      bob: commit
      ann: commit
      """)
    expect outcome == printed(
      [
        "bob: committed atlas@4 borealis@4 power@4",
        "  this shifts atlas, which ann has open",
        "ann: refused, because atlas has shifted",
        "  atlas -> power: changed by bob in commit 4",
      ],
      exit_code: 1,
    )
  })
}

test "committing a cycle is a mistake, and so is ending with a board open" with scenarios {
  with_regulator_pinned_and_followed(() => {
    expect play("ann: open atlas\nann: link vrm atlas 1\nann: commit\n")
      == failed(2, "line 3: vrm would contain itself: vrm -> atlas -> power -> vrm")
    expect play("ann: open atlas@1\nann: review\n") == stopped(
      ["ann: reviewed atlas", "  LT3045#PBF 2", "  cap 24"],
      "the script ended while ann has atlas open",
    )
  })
}
