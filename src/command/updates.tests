// What an update shows, what it keeps, and when it clashes.
import server/scenarios
import ../main {
  change_power, conflict, play, printed, retry, stopped, with_boards, with_many_atlas_revisions,
  with_regulator_changed_twice,
}

test "README.md's example gets past its refusal by updating" with scenarios {
  with_boards(() => {
    expect play(conflict).exit_code == 1
    expect play(retry) == printed([
      "bob: updated borealis@4",
      "  borealis -> power -> vrm: changed by ann in commit 4",
      "    part cap-10uF: 4 -> 6",
      "bob: committed borealis@6",
    ])
  })
}

test "an update shows what shifted, and keeps my edits" with scenarios {
  with_boards(() => {
    _ = play(change_power)
    outcome = play("""
      ann: open atlas@1
      ann: part vrm mosfet 3
      ann: part power fuse 1
      ann: update
      ann: review
      ann: commit
      """)
    expect outcome == printed([
      "ann: updated atlas@4",
      "  atlas -> power: changed by bob in commit 4",
      "    part fuse: none -> 1",
      "  atlas -> power -> vrm: changed by bob in commit 4",
      "    part cap-10uF: 4 -> 6",
      "ann: reviewed atlas",
      "  atx-24pin 1",
      "  cap-10uF 12",
      "  fuse 1",
      "  mosfet 6",
      "  socket-am5 1",
      "ann: committed atlas@5 borealis@5 power@5 vrm@5",
    ])
  })
}

test "a clash moves nothing, and undoing the edit settles it" with scenarios {
  with_regulator_changed_twice(() => {
    outcome = play("""
      cy: open vrm@1
      cy: part vrm cap-10uF 5
      cy: remove vrm mosfet
      cy: update
      cy: review
      cy: part vrm cap-10uF 4
      cy: update 4
      cy: review
      cy: commit
      """)
    expect outcome == printed(
      [
        "cy: can't update vrm",
        "  vrm: changed by bob in commit 4, ann in commit 5",
        "    part cap-10uF: 4 -> 6, clashes with my 5",
        "    part mosfet: 2 -> 3, clashes with my none",
        "cy: reviewed vrm",
        "  cap-10uF 5",
        "cy: updated vrm@4",
        "  vrm: changed by bob in commit 4",
        "    part cap-10uF: 4 -> 6",
        "cy: reviewed vrm",
        "  cap-10uF 6",
        "cy: refused, because vrm has shifted",
        "  vrm: changed by ann in commit 5",
      ],
      exit_code: 1,
    )
  })
}

test "an update shows no change behind a pin, and no entry for one that was undone" with scenarios {
  with_regulator_changed_twice(() => {
    outcome = play("""
      cy: open legacy@3
      cy: link legacy vrm@5 1
      bob: open vrm
      bob: part vrm choke 1
      bob: commit
      cy: update
      cy: commit
      ann: open atlas@5
      ann: part atlas fan-header 2
      bob: open vrm
      bob: remove vrm choke
      bob: commit
      ann: update
      ann: commit
      """)
    expect outcome == printed([
      "bob: committed atlas@6 borealis@6 power@6 vrm@6",
      "cy: updated legacy@3",
      "cy: committed legacy@7",
      "bob: committed atlas@8 borealis@8 power@8 vrm@8",
      "  this shifts atlas, which ann has open",
      "ann: updated atlas@8",
      "  atlas -> power -> vrm: changed by bob in commit 6, bob in commit 8",
      "ann: committed atlas@9",
    ])
  })
}

test "links and new names clash too, and what others link becomes editable" with scenarios {
  with_many_atlas_revisions(() => {
    outcome = play("""
      ann: open atlas
      ann: subassembly atlas fan 1
      ann: link atlas power 2
      cy: open atlas
      cy: part atlas led 1
      di: create comet
      di: link comet vrm 1
      bob: open atlas
      bob: subassembly atlas fan 3
      bob: part fan blade 7
      bob: pin atlas power
      bob: commit
      ann: update
      ann: abort
      cy: update
      cy: part fan blade 9
      cy: commit
      di: update
      di: commit
      """)
    expect outcome == printed(
      [
        "bob: committed atlas@10 fan@10",
        "  this shifts atlas, which ann has open",
        "  this shifts atlas, which cy has open",
        "ann: can't update atlas",
        "  atlas: changed by bob in commit 10",
        "    link fan: none -> 3 following, clashes with my 1 following",
        "    link power: 1 following -> 1 pinned at 8, clashes with my 2 following",
        "  atlas -> fan: changed by bob in commit 10",
        "    the name is taken",
        "cy: updated atlas@10",
        "  atlas: changed by bob in commit 10",
        "    link fan: none -> 3 following",
        "    link power: 1 following -> 1 pinned at 8",
        "cy: committed atlas@11 fan@11",
        "di: updated comet",
        "di: committed comet@12",
      ],
      exit_code: 1,
    )

    // Bob's pin cuts off an edit, which stops the commit and not the updates.
    expect play("""
      ann: open atlas@9
      ann: part vrm mosfet 4
      ann: update 10
      ann: update
      ann: commit
      """)
      == stopped(
        [
          "ann: updated atlas@10",
          "  atlas: changed by bob in commit 10",
          "    link fan: none -> 3 following",
          "    link power: 1 following -> 1 pinned at 8",
          "ann: updated atlas@11",
          "  atlas: changed by cy in commit 11",
          "    part led: none -> 1",
          "  atlas -> fan: changed by cy in commit 11",
          "    part blade: 7 -> 9",
        ],
        "line 5: atlas no longer follows these edited lists: vrm",
      )
  })
}

test "an update can stay at the revision that's open, and can't go back" with scenarios {
  with_many_atlas_revisions(() => {
    expect play("ann: open atlas@5\nann: update 5\nann: update 4\nann: abort")
      == stopped(["ann: updated atlas@5"], "line 3: atlas@4 is older than the open atlas@5")
  })
}

test "a cycle doesn't stop an update, and is a mistake to review or commit" with scenarios {
  verb = each("review", "commit")
  with_boards(() => {
    outcome = play("""
      ann: open atlas
      ann: link atlas legacy 1
      bob: open legacy
      bob: link legacy atlas 1
      bob: commit
      ann: update
      ann: {verb}
      """)
    expect outcome == stopped(
      [
        "bob: committed legacy@4",
        "ann: updated atlas@1",
        "  atlas -> legacy: changed by bob in commit 4",
        "    link atlas: none -> 1 following",
      ],
      "line 7: atlas would contain itself: atlas -> legacy -> atlas",
    )
  })
}

test "a new board clashes once its name is taken, with or without a revision" with scenarios {
  action = each("update", "update 4")
  with_boards(() => {
    expect play("ann: create comet\nbob: create comet\nbob: commit\nann: {action}\nann: abort")
      == printed(
        [
          "bob: committed comet@4",
          "  this shifts comet, which ann has open",
          "ann: can't update comet",
          "  comet: changed by bob in commit 4",
          "    the name is taken",
        ],
        exit_code: 1,
      )
  })
}
