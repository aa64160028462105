// The commands that only read.
import server/scenarios { main_host, run_command }
import ../main {
  change_power, conflict, failed, play, printed, with_boards, with_no_store,
  with_regulator_pinned_and_followed,
}

test "a board's old revision keeps its parts, and its new one has the change" with scenarios {
  with_boards(() => {
    old_atlas =
      printed(["atlas@1", "  atx-24pin 1", "  cap-10uF 8", "  mosfet 4", "  socket-am5 1"])
    expect run_command("db expand atlas") == old_atlas
    _ = play(conflict)
    expect run_command("db expand atlas@1") == old_atlas
    expect run_command("db expand borealis")
      == printed(["borealis@4", "  atx-24pin 2", "  cap-10uF 24", "  mosfet 8", "  socket-sp5 2"])
    expect run_command("db expand legacy")
      == printed(["legacy@5", "  atx-24pin 1", "  cap-10uF 8", "  fan-header 1", "  mosfet 4"])
  })
}

test "list, show and history" with scenarios {
  with_boards(() => {
    _ = play(conflict)
    expect run_command("db list")
      == printed(["atlas@4", "borealis@4", "legacy@5", "power@4", "vrm@4"])
    expect run_command("db show borealis@2")
      == printed(["borealis@2", "  part socket-sp5 2", "  link power@1 2 following"])
    expect run_command("db show legacy")
      == printed(["legacy@5", "  part fan-header 1", "  link power@1 1 pinned"])
    expect run_command("db history borealis")
      == printed(["borealis@2 by bob: created", "borealis@4 by ann: followed power"])
    expect run_command("db history legacy")
      == printed(["legacy@3 by cy: created", "legacy@5 by cy: edited"])
    expect run_command("db history legacy@3") == printed(["legacy@3 by cy: created"])
  })
}

test "a board that pins and follows one list has both of its revisions" with scenarios {
  with_regulator_pinned_and_followed(() => {
    expect run_command("db show legacy")
      == printed(["legacy@3", "  link power@1 1 pinned", "  link vrm@3 1 following"])
    expect run_command("db expand legacy") == printed(["legacy@3", "  LT3045#PBF 1", "  cap 17"])
    expect run_command("db history legacy")
      == printed(["legacy@2 by cy: created", "legacy@3 by bob: followed vrm"])
  })
}

test "diff shows the totals that differ between any two revisions" with scenarios {
  with_boards(() => {
    _ = play(change_power)
    _ = play("ann: open atlas\nann: part vrm mosfet 3\nann: commit")
    expect run_command("db diff borealis@2 borealis") == printed([
      "borealis@2 -> borealis@5",
      "  cap-10uF: 16 -> 24",
      "  fuse: none -> 2",
      "  mosfet: 8 -> 12",
    ])
    expect run_command("db diff atlas@1 legacy")
      == printed(["atlas@1 -> legacy@3", "  socket-am5: 1 -> none"])
    expect run_command("db diff power@1 legacy") == printed(["power@1 -> legacy@3"])
  })
}

test "diff compares totals exactly, at any size" with scenarios {
  with_no_store(() => {
    _ = play("""
      ann: create a
      ann: subassembly a b 4294967296
      ann: part b cap 4294967296
      ann: part b fet 4294967296
      ann: commit
      ann: open a
      ann: part a cap 1
      ann: commit
      """)
    expect run_command("db diff a@1 a")
      == printed(["a@1 -> a@2", "  cap: 18446744073709551616 -> 18446744073709551617"])
  })
}

test "diff fails for either revision as expand would" with scenarios {
  wanted = each("comet", "atlas@2", "a@")
  with_boards(() => {
    failure = run_command("db expand {wanted}")
    expect failure.exit_code == 2
    expect run_command("db diff {wanted} atlas") == failure
    expect run_command("db diff atlas {wanted}") == failure
  })
}

test "a query for what isn't there says so" with scenarios {
  with_boards(() => {
    query = each("show", "expand", "history")
    expect run_command("db {query} comet") == failed(2, "there's no list named comet")
    expect run_command("db {query} atlas@2") == failed(2, "there's no revision atlas@2")
    expect run_command("db {query} atlas@9") == failed(2, "there's no revision atlas@9")
    expect run_command("db {query} a@") == failed(2, "expected NAME or NAME@REVISION, but found a@")
    expect run_command("typo {query} atlas")
      == failed(3, "\"typo/journal\": no such file or folder")
  })
}

fn has_store() -> Bool { main_host().edit_disk(disk => disk.folders.has("db")) }

test "a query doesn't create a store that's missing, and a run does" with scenarios {
  with_no_store(() => {
    expect run_command("db expand atlas") == failed(3, "\"db/journal\": no such file or folder")
    expect not has_store()
    expect play("").exit_code == 0 and has_store()
  })
}
