// These tests run the real main on a simulated machine.
import tasks
import server/scenarios {
  CommandResult, becomes_true, check_all_or_nothing, check_concurrent, main_host, power_loss,
  read_file, run_command, start_command, write_file,
}

// Scripts that several tests play.

const boards: [u8] = embed "../examples/boards.txt"
const conflict: [u8] = embed "../examples/conflict.txt"

// Bob changes the power section that atlas@1 has, in commit 4.
const change_power = """
  bob: open borealis
  bob: part vrm cap-10uF 6
  bob: part power fuse 1
  bob: commit
  """

const edit_two_lists = "ann: open atlas\nann: part vrm mosfet 3\nann: part atlas led 1\nann: commit"

// Running the command, and what it can answer.

fn play(lines: [u8]) -> CommandResult { run_command("db run", input: lines) }

fn printed(lines: [Str], exit_code: Int = 0) -> CommandResult {
  CommandResult { exit_code, stdout: lines.map(line => "{line}\n").join("") }
}

fn failed(exit_code: Int, message: Str) -> CommandResult {
  CommandResult { exit_code, stderr: "assemblies: {message}\n" }
}

// A script printed these lines, and then stopped at a mistake.
fn stopped(lines: [Str], mistake: Str) -> CommandResult {
  CommandResult { ..failed(2, mistake), stdout: printed(lines).stdout }
}

// The stores that scenes start from, each in the folder db.

// Runs a scene on a machine where the folder db doesn't exist yet.
fn with_no_store(scene: fn()) { scenarios.run(main, autostart: false, scene) }

// Runs a scene on a store that holds the three example boards.
fn with_boards(scene: fn()) {
  with_no_store(() => {
    expect play(boards).exit_code == 0
    scene()
  })
}

// For updates that stop between two changes. Bob changes vrm in commit 4, and ann does in commit 5.
fn with_regulator_changed_twice(scene: fn()) {
  with_boards(() => {
    expect play(change_power + "\nann: open atlas\nann: part vrm mosfet 3\nann: commit").exit_code
      == 0
    scene()
  })
}

// For opening atlas at one old revision and updating to another. It has 1, 4, 5, 6, 8 and 9.
fn with_many_atlas_revisions(scene: fn()) {
  with_regulator_changed_twice(() => {
    outcome = play("""
      bob: open vrm
      bob: part vrm choke 1
      bob: commit
      cy: open legacy
      cy: link legacy vrm@5 1
      cy: commit
      bob: open vrm
      bob: remove vrm choke
      bob: commit
      ann: open atlas
      ann: part atlas fan-header 2
      ann: commit
      """)
    expect outcome.exit_code == 0
    scene()
  })
}

// Ann replaces a capacitor throughout atlas, whose power section borealis shares, in commit 3.
fn with_replaced_capacitor(scene: fn()) {
  with_no_store(() => {
    outcome = play("""
      ann: create atlas
      ann: part atlas socket-am5 1
      ann: part atlas cap-10uF 3
      ann: subassembly atlas vrm 1
      ann: part vrm cap-10uF 4
      ann: part vrm mosfet 2
      ann: subassembly atlas power 1
      ann: part power cap-10uF 1
      ann: part power cap-22uF 2
      ann: link power vrm 2
      ann: commit
      bob: create borealis
      bob: part borealis cap-10uF 5
      bob: link borealis power 2
      bob: commit
      ann: open atlas
      ann: replace cap-10uF cap-22uF
      ann: review
      ann: commit
      """)
    expect outcome == printed([
      "ann: committed atlas@1 power@1 vrm@1",
      "bob: committed borealis@2",
      "ann: replaced cap-10uF with cap-22uF",
      "  in atlas: 3",
      "  in power: 1",
      "  in vrm: 4",
      "ann: reviewed atlas",
      "  cap-22uF 18",
      "  mosfet 6",
      "  socket-am5 1",
      "ann: committed atlas@3 borealis@3 power@3 vrm@3",
    ])
    scene()
  })
}

// Atlas follows vrm, which has `old 4`, in commit 1.
fn with_old_part(scene: fn()) {
  with_no_store(() => {
    expect play("ann: create atlas\nann: subassembly atlas vrm 1\nann: part vrm old 4\nann: commit")
      == printed(["ann: committed atlas@1 vrm@1"])
    scene()
  })
}

// Bob commits `old 5` as vrm@2, and then the earlier last-commit is restored.
fn with_restored_mark(scene: fn()) {
  with_old_part(() => {
    earlier = read_file("db/last-commit") else panic("the store has a mark")
    expect play("bob: open vrm\nbob: part vrm old 5\nbob: commit").exit_code == 0
    write_file("db/last-commit", earlier)
    scene()
  })
}

// Legacy pins the power section and follows the regulator beneath it, which bob changes in
// commit 3.
fn with_regulator_pinned_and_followed(scene: fn()) {
  with_no_store(() => {
    write_file(
      "boards.txt",
      """
        # Legacy pins the power section, and follows the regulator.
        ann: create atlas
        ann: subassembly atlas power 2
        ann: part power LT3045#PBF 1 # a part number may hold a #
        ann: subassembly power vrm 3
        ann: part vrm cap 4
        ann: commit
        cy: create legacy
        cy: link legacy power 1
        cy: pin legacy power
        cy: link legacy vrm 1
        cy: commit
        bob: open vrm
        bob: part vrm cap 5
        bob: commit
        """,
    )
    expect run_command("db run boards.txt") == printed([
      "ann: committed atlas@1 power@1 vrm@1",
      "cy: committed legacy@2",
      "bob: committed atlas@3 legacy@3 power@3 vrm@3",
    ])
    scene()
  })
}

test "a shared change refuses the board that follows it, and not the pinned one" with scenarios {
  with_boards(() => {
    expect play(conflict) == printed(
      [
        "ann: committed atlas@4 borealis@4 power@4 vrm@4",
        "  this shifts borealis, which bob has open",
        "bob: refused, because borealis has shifted",
        "  borealis -> power -> vrm: changed by ann in commit 4",
        "cy: committed legacy@5",
      ],
      exit_code: 1,
    )
  })
}

test "a refusal's path starts at an edited list, if the board never led to the change"
    with scenarios {
  with_boards(() => {
    outcome = play("""
      ann: open atlas
      ann: unlink atlas power
      ann: link power legacy 1
      bob: open legacy
      bob: part legacy led 1
      bob: commit
      ann: commit
      """)
    expect outcome == printed(
      [
        "bob: committed legacy@4",
        "ann: refused, because atlas has shifted",
        "  power -> legacy: changed by bob in commit 4",
      ],
      exit_code: 1,
    )
  })
}

test "a change that was undone still counts" with scenarios {
  with_boards(() => {
    outcome = play("""
      bob: open borealis
      ann: open vrm
      ann: remove vrm mosfet
      ann: commit
      cy: open vrm
      cy: part vrm mosfet 2
      cy: commit
      bob: commit
      """)
    expect outcome.exit_code == 1
    expect outcome.stdout.ends_with("vrm: changed by ann in commit 4, cy in commit 5\n")
  })
}

test "an engineer reviews their own edits, and nobody else's" with scenarios {
  with_boards(() => {
    write_file(
      "edits",
      """
        ann: open vrm
        bob: open vrm
        ann: remove vrm mosfet
        ann: review
        bob: review
        ann: abort
        bob: commit
        """,
    )
    expect run_command("db run edits") == printed([
      "ann: reviewed vrm",
      "  cap-10uF 4",
      "bob: reviewed vrm",
      "  cap-10uF 4",
      "  mosfet 2",
      "bob: nothing to commit, and vrm hasn't shifted",
    ])
  })
}

test "an old revision is reviewed as it was, and can't be committed over" with scenarios {
  with_boards(() => {
    expect play(change_power) == printed(["bob: committed atlas@4 borealis@4 power@4 vrm@4"])
    expect play("ann: open atlas@1\nann: part vrm mosfet 3\nann: review\nann: commit") == printed(
      [
        "ann: reviewed atlas",
        "  atx-24pin 1",
        "  cap-10uF 8",
        "  mosfet 6",
        "  socket-am5 1",
        "ann: refused, because atlas has shifted",
        "  atlas -> power: changed by bob in commit 4",
        "  atlas -> power -> vrm: changed by bob in commit 4",
      ],
      exit_code: 1,
    )

    // Naming the latest revision opens the store as it is now, with what came after that revision.
    expect play("cy: open legacy@3\ncy: link legacy vrm@4 1\ncy: commit")
      == printed(["cy: committed legacy@5"])
  })
}

test "an update shows what shifted, and keeps my edits" with scenarios {
  with_boards(() => {
    _ = play(change_power)
    outcome = play("""
      ann: open atlas@1
      ann: part vrm mosfet 3
      ann: part power fuse 1
      ann: update
      ann: review
      ann: commit
      """)
    expect outcome == printed([
      "ann: updated atlas@4",
      "  atlas -> power: changed by bob in commit 4",
      "    part fuse: none -> 1",
      "  atlas -> power -> vrm: changed by bob in commit 4",
      "    part cap-10uF: 4 -> 6",
      "ann: reviewed atlas",
      "  atx-24pin 1",
      "  cap-10uF 12",
      "  fuse 1",
      "  mosfet 6",
      "  socket-am5 1",
      "ann: committed atlas@5 borealis@5 power@5 vrm@5",
    ])
  })
}

test "a clash moves nothing, and undoing the edit settles it" with scenarios {
  with_regulator_changed_twice(() => {
    outcome = play("""
      cy: open vrm@1
      cy: part vrm cap-10uF 5
      cy: remove vrm mosfet
      cy: update
      cy: review
      cy: part vrm cap-10uF 4
      cy: update 4
      cy: review
      cy: commit
      """)
    expect outcome == printed(
      [
        "cy: can't update vrm",
        "  vrm: changed by bob in commit 4, ann in commit 5",
        "    part cap-10uF: 4 -> 6, clashes with my 5",
        "    part mosfet: 2 -> 3, clashes with my none",
        "cy: reviewed vrm",
        "  cap-10uF 5",
        "cy: updated vrm@4",
        "  vrm: changed by bob in commit 4",
        "    part cap-10uF: 4 -> 6",
        "cy: reviewed vrm",
        "  cap-10uF 6",
        "cy: refused, because vrm has shifted",
        "  vrm: changed by ann in commit 5",
      ],
      exit_code: 1,
    )
  })
}

test "an update shows no change behind a pin, and no entry for one that was undone" with scenarios {
  with_regulator_changed_twice(() => {
    outcome = play("""
      cy: open legacy@3
      cy: link legacy vrm@5 1
      bob: open vrm
      bob: part vrm choke 1
      bob: commit
      cy: update
      cy: commit
      ann: open atlas@5
      ann: part atlas fan-header 2
      bob: open vrm
      bob: remove vrm choke
      bob: commit
      ann: update
      ann: commit
      """)
    expect outcome == printed([
      "bob: committed atlas@6 borealis@6 power@6 vrm@6",
      "cy: updated legacy@3",
      "cy: committed legacy@7",
      "bob: committed atlas@8 borealis@8 power@8 vrm@8",
      "  this shifts atlas, which ann has open",
      "ann: updated atlas@8",
      "  atlas -> power -> vrm: changed by bob in commit 6, bob in commit 8",
      "ann: committed atlas@9",
    ])
  })
}

test "links and new names clash too, and what others link becomes editable" with scenarios {
  with_many_atlas_revisions(() => {
    outcome = play("""
      ann: open atlas
      ann: subassembly atlas fan 1
      ann: link atlas power 2
      cy: open atlas
      cy: part atlas led 1
      di: create comet
      di: link comet vrm 1
      bob: open atlas
      bob: subassembly atlas fan 3
      bob: part fan blade 7
      bob: pin atlas power
      bob: commit
      ann: update
      ann: abort
      cy: update
      cy: part fan blade 9
      cy: commit
      di: update
      di: commit
      """)
    expect outcome == printed(
      [
        "bob: committed atlas@10 fan@10",
        "  this shifts atlas, which ann has open",
        "  this shifts atlas, which cy has open",
        "ann: can't update atlas",
        "  atlas: changed by bob in commit 10",
        "    link fan: none -> 3 following, clashes with my 1 following",
        "    link power: 1 following -> 1 pinned at 8, clashes with my 2 following",
        "  atlas -> fan: changed by bob in commit 10",
        "    the name is taken",
        "cy: updated atlas@10",
        "  atlas: changed by bob in commit 10",
        "    link fan: none -> 3 following",
        "    link power: 1 following -> 1 pinned at 8",
        "cy: committed atlas@11 fan@11",
        "di: updated comet",
        "di: committed comet@12",
      ],
      exit_code: 1,
    )

    // Bob's pin cuts off an edit, which stops the commit and not the updates.
    expect play("""
      ann: open atlas@9
      ann: part vrm mosfet 4
      ann: update 10
      ann: update
      ann: commit
      """)
      == stopped(
        [
          "ann: updated atlas@10",
          "  atlas: changed by bob in commit 10",
          "    link fan: none -> 3 following",
          "    link power: 1 following -> 1 pinned at 8",
          "ann: updated atlas@11",
          "  atlas: changed by cy in commit 11",
          "    part led: none -> 1",
          "  atlas -> fan: changed by cy in commit 11",
          "    part blade: 7 -> 9",
        ],
        "line 5: atlas no longer follows these edited lists: vrm",
      )
  })
}

test "an update can stay at the revision that's open, and can't go back" with scenarios {
  with_many_atlas_revisions(() => {
    expect play("ann: open atlas@5\nann: update 5\nann: update 4\nann: abort")
      == stopped(["ann: updated atlas@5"], "line 3: atlas@4 is older than the open atlas@5")
  })
}

test "a cycle doesn't stop an update, and is a mistake to review or commit" with scenarios {
  verb = each("review", "commit")
  with_boards(() => {
    outcome = play("""
      ann: open atlas
      ann: link atlas legacy 1
      bob: open legacy
      bob: link legacy atlas 1
      bob: commit
      ann: update
      ann: {verb}
      """)
    expect outcome == stopped(
      [
        "bob: committed legacy@4",
        "ann: updated atlas@1",
        "  atlas -> legacy: changed by bob in commit 4",
        "    link atlas: none -> 1 following",
      ],
      "line 7: atlas would contain itself: atlas -> legacy -> atlas",
    )
  })
}

test "a new board clashes once its name is taken, with or without a revision" with scenarios {
  action = each("update", "update 4")
  with_boards(() => {
    expect play("ann: create comet\nbob: create comet\nbob: commit\nann: {action}\nann: abort")
      == printed(
        [
          "bob: committed comet@4",
          "  this shifts comet, which ann has open",
          "ann: can't update comet",
          "  comet: changed by bob in commit 4",
          "    the name is taken",
        ],
        exit_code: 1,
      )
  })
}

test "a replacement changes each of my lists once, and no other list" with scenarios {
  with_replaced_capacitor(() => {
    expect run_command("db diff borealis@2 borealis")
      == printed(["borealis@2 -> borealis@3", "  cap-10uF: 23 -> 5", "  cap-22uF: 4 -> 22"])
    expect play("ann: open atlas\nann: replace cap-10uF cap-22uF\nann: commit")
      == failed(2, "line 2: there's no part cap-10uF anywhere in atlas")
  })
}

test "replacements can cancel out, and leave a list of the part's name alone" with scenarios {
  with_replaced_capacitor(() => {
    outcome = play("""
      cy: open atlas
      cy: replace mosfet fet
      cy: replace fet mosfet
      cy: commit
      cy: open atlas
      cy: subassembly atlas fan 2
      cy: part fan fan 3
      cy: replace fan blower
      cy: review
      cy: commit
      """)
    expect outcome == printed([
      "cy: replaced mosfet with fet",
      "  in vrm: 2",
      "cy: replaced fet with mosfet",
      "  in vrm: 2",
      "cy: nothing to commit, and atlas hasn't shifted",
      "cy: replaced fan with blower",
      "  in fan: 3",
      "cy: reviewed atlas",
      "  blower 6",
      "  cap-22uF 18",
      "  mosfet 6",
      "  socket-am5 1",
      "cy: committed atlas@4 fan@4",
    ])
  })
}

test "a replacement clashes as its edits would, and is settled the same way" with scenarios {
  with_replaced_capacitor(() => {
    outcome = play("""
      bob: open borealis
      bob: replace mosfet fet
      ann: open vrm
      ann: part vrm mosfet 3
      ann: commit
      bob: update
      bob: replace fet mosfet
      bob: update
      bob: replace mosfet fet
      bob: commit
      """)
    expect outcome == printed(
      [
        "bob: replaced mosfet with fet",
        "  in vrm: 2",
        "ann: committed atlas@4 borealis@4 power@4 vrm@4",
        "  this shifts borealis, which bob has open",
        "bob: can't update borealis",
        "  borealis -> power -> vrm: changed by ann in commit 4",
        "    part mosfet: 2 -> 3, clashes with my none",
        "bob: replaced fet with mosfet",
        "  in vrm: 2",
        "bob: updated borealis@4",
        "  borealis -> power -> vrm: changed by ann in commit 4",
        "    part mosfet: 2 -> 3",
        "bob: replaced mosfet with fet",
        "  in vrm: 3",
        "bob: committed atlas@5 borealis@5 power@5 vrm@5",
      ],
      exit_code: 1,
    )
  })
}

test "a sum may reach the largest quantity, and the first list to pass it is named" with scenarios {
  // Atlas links to vrm before power, so a walk would meet them in the other order.
  (in_power, first) = each(("1", "vrm"), ("9223372036854775807", "power"))
  with_replaced_capacitor(() => {
    outcome = play("""
      ann: open atlas
      ann: part vrm choke 9223372036854775805
      ann: part power choke {in_power}
      ann: replace mosfet choke
      ann: replace cap-22uF choke
      ann: commit
      """)
    expect outcome == stopped(
      ["ann: replaced mosfet with choke", "  in vrm: 2"],
      "line 5: {first} would hold more than 9223372036854775807 of choke",
    )
  })
}

test "a replacement names the pins that hold its part, and works once they're gone" with scenarios {
  // Legacy's own pin is beneath one of atlas's, and the pin to fan holds no mosfet.
  setup = """
    ann: open atlas
    ann: link atlas legacy@3 1
    ann: link atlas fan@4 1
    ann: link atlas vrm@1 1
    """
  with_boards(() => {
    expect play("cy: create fan\ncy: part fan fet 1\ncy: commit").exit_code == 0
    expect play("{setup}\nann: replace mosfet fet\nann: commit") == failed(
      2,
      "line 5: mosfet can't be replaced in vrm@1, beneath these pins: "
        + "atlas -> legacy@3, atlas -> vrm@1",
    )

    outcome = play("""
      {setup}
      ann: unlink atlas legacy
      ann: unpin atlas vrm
      ann: replace mosfet fet
      ann: review
      ann: abort
      """)
    expect outcome == printed([
      "ann: replaced mosfet with fet",
      "  in vrm: 2",
      "ann: reviewed atlas",
      "  atx-24pin 1",
      "  cap-10uF 12",
      "  fet 7",
      "  socket-am5 1",
    ])
  })
}

test "a replacement clashes with another change to either of its parts" with scenarios {
  with_old_part(() => {
    outcome = play("""
      ann: open atlas
      ann: replace old new
      bob: open vrm
      bob: replace old other
      bob: commit
      ann: update
      ann: replace new old
      ann: update
      ann: replace other new
      bob: open vrm
      bob: part vrm new 4
      bob: commit
      ann: update
      ann: review
      ann: abort
      """)
    expect outcome == printed(
      [
        "ann: replaced old with new",
        "  in vrm: 4",
        "bob: replaced old with other",
        "  in vrm: 4",
        "bob: committed atlas@2 vrm@2",
        "  this shifts atlas, which ann has open",
        "ann: can't update atlas",
        "  atlas -> vrm: changed by bob in commit 2",
        "    part old: 4 -> none, clashes with my replacement",
        "    part other: none -> 4",
        "ann: replaced new with old",
        "  in vrm: 4",
        "ann: updated atlas@2",
        "  atlas -> vrm: changed by bob in commit 2",
        "    part old: 4 -> none",
        "    part other: none -> 4",
        "ann: replaced other with new",
        "  in vrm: 4",
        "bob: committed atlas@3 vrm@3",
        "  this shifts atlas, which ann has open",
        "ann: can't update atlas",
        "  atlas -> vrm: changed by bob in commit 3",
        "    part new: none -> 4, clashes with my replacement",
        "ann: reviewed atlas",
        "  new 4",
      ],
      exit_code: 1,
    )
  })
}

test "the same replacement on both sides merges, and a longer chain clashes" with scenarios {
  with_old_part(() => {
    outcome = play("""
      ann: open atlas
      ann: replace old new
      ann: replace new newer
      cy: open atlas
      cy: replace old new
      cy: part vrm fuse 1
      bob: open vrm
      bob: replace old new
      bob: part vrm choke 2
      bob: commit
      cy: update
      cy: review
      ann: update
      ann: abort
      cy: commit
      """)
    expect outcome == printed(
      [
        "ann: replaced old with new",
        "  in vrm: 4",
        "ann: replaced new with newer",
        "  in vrm: 4",
        "cy: replaced old with new",
        "  in vrm: 4",
        "bob: replaced old with new",
        "  in vrm: 4",
        "bob: committed atlas@2 vrm@2",
        "  this shifts atlas, which ann has open",
        "  this shifts atlas, which cy has open",
        "cy: updated atlas@2",
        "  atlas -> vrm: changed by bob in commit 2",
        "    part choke: none -> 2",
        "    part new: none -> 4",
        "    part old: 4 -> none",
        "cy: reviewed atlas",
        "  choke 2",
        "  fuse 1",
        "  new 4",
        "ann: can't update atlas",
        "  atlas -> vrm: changed by bob in commit 2",
        "    part choke: none -> 2",
        "    part new: none -> 4, clashes with my replacement",
        "    part old: 4 -> none, clashes with my replacement",
        "cy: committed atlas@3 vrm@3",
      ],
      exit_code: 1,
    )
  })
}

test "a replaced part that an update or a pin brings back can't be committed" with scenarios {
  with_old_part(() => {
    expect play("""
      ann: open atlas
      ann: replace old new
      bob: open vrm
      bob: subassembly vrm filter 1
      bob: part filter old 2
      bob: commit
      ann: update
      ann: commit
      """)
      == stopped(
        [
          "ann: replaced old with new",
          "  in vrm: 4",
          "bob: committed atlas@2 filter@2 vrm@2",
          "  this shifts atlas, which ann has open",
          "ann: updated atlas@2",
          "  atlas -> vrm: changed by bob in commit 2",
          "    link filter: none -> 1 following",
        ],
        "line 8: atlas still holds these replaced parts: old in filter",
      )

    expect play("""
      ann: open atlas
      ann: subassembly atlas power 1
      ann: link power filter 2
      ann: replace old new
      ann: pin power filter
      ann: commit
      """)
      == stopped(
        ["ann: replaced old with new", "  in filter: 2", "  in vrm: 4"],
        "line 6: atlas still holds these replaced parts: old in filter@2",
      )

    // Replacing it again settles that, and a part that I put back myself may stay.
    outcome = play("""
      ann: open atlas@1
      ann: replace old new
      ann: update
      ann: replace old new
      ann: commit
      ann: open atlas
      ann: replace new newer
      ann: part filter new 1
      ann: review
      ann: commit
      """)
    expect outcome == printed([
      "ann: replaced old with new",
      "  in vrm: 4",
      "ann: updated atlas@2",
      "  atlas -> vrm: changed by bob in commit 2",
      "    link filter: none -> 1 following",
      "ann: replaced old with new",
      "  in filter: 2",
      "ann: committed atlas@3 filter@3 vrm@3",
      "ann: replaced new with newer",
      "  in filter: 2",
      "  in vrm: 4",
      "ann: reviewed atlas",
      "  new 1",
      "  newer 6",
      "ann: committed atlas@4 filter@4 vrm@4",
    ])
  })
}

test "a commit names every replaced part and where it is, even with nothing to save"
    with scenarios {
  with_boards(() => {
    outcome = play("""
      ann: open atlas
      ann: replace mosfet fet
      ann: replace cap-10uF mlcc
      bob: open atlas
      bob: replace mosfet fet
      bob: replace cap-10uF mlcc
      bob: commit
      bob: open atlas
      bob: part power mosfet 1
      bob: link atlas legacy 1
      bob: commit
      ann: update
      ann: commit
      """)
    expect outcome.exit_code == 2
    expect outcome.stderr
      == "assemblies: line 13: atlas still holds these replaced parts: "
        + "cap-10uF in vrm@1; mosfet in power, vrm@1\n"
  })
}

test "a refusal or another mistake comes ahead of a replaced part, and none saves" with scenarios {
  (action, ending) = each(
    ("review", "atlas still holds these replaced parts: mosfet in vrm@1"),
    ("link vrm atlas 1", "vrm would contain itself: vrm -> atlas -> power -> vrm"),
    ("unlink atlas power", "atlas no longer follows these edited lists: vrm"),
  )
  lines = "ann: open atlas\nann: replace mosfet fet\nann: link atlas legacy 1\nann: {action}\n"
  with_boards(() => {
    saved = read_file("db/journal")
    outcome = play("{lines}ann: commit")
    expect outcome.exit_code == 2 and outcome.stderr == "assemblies: line 5: {ending}\n"
    expect read_file("db/journal") == saved

    refusal = play("{lines}{change_power}\nann: commit")
    expect refusal.exit_code == 1 and refusal.stdout.contains("ann: refused")
  })
}

test "a part stops counting as replaced once I put it back, or close the board" with scenarios {
  actions = each("part atlas mosfet 1", "replace socket-am5 mosfet", "abort\nann: open atlas")
  with_boards(() => {
    outcome = play("""
      ann: open atlas
      ann: replace mosfet fet
      ann: {actions}
      ann: link atlas legacy 1
      ann: commit
      """)
    expect outcome.exit_code == 0 and outcome.stdout.contains("ann: committed atlas@4")
  })
}

test "a mistake stops the script, and is named with its line" with scenarios {
  (lines, message) = each(
    ("ann: open vrm", "line 2: ann already has atlas open"),
    ("bob: commit", "line 2: bob has no board open"),
    ("bob: update", "line 2: bob has no board open"),
    ("bob: replace mosfet fet", "line 2: bob has no board open"),
    ("ann: replace mosfet", "line 2: expected ENGINEER: replace OLD NEW"),
    ("ann: replace socket-am5 socket-am5", "line 2: socket-am5 can't be replaced with itself"),
    ("ann: replace vrm regulator", "line 2: there's no part vrm anywhere in atlas"),
    (
      "ann: pin atlas power\nann: replace mosfet fet",
      "line 3: mosfet can't be replaced in vrm@1, beneath these pins: atlas -> power@1",
    ),
    ("ann: update 2", "line 2: there's no revision atlas@2"),
    ("ann: update last", "line 2: expected a revision's number, but found last"),
    ("bob: open atlas@2", "line 2: there's no revision atlas@2"),
    ("ann: part vrm", "line 2: expected ENGINEER: part LIST PART QUANTITY"),
    ("ann: part legacy led 1", "line 2: atlas doesn't reach legacy through unpinned links"),
    ("ann: link vrm video 1", "line 2: there's no list named video"),
    ("ann: pin atlas power@2", "line 2: there's no revision power@2"),
    (
      "ann: link vrm atlas 1\nann: commit",
      "line 3: vrm would contain itself: vrm -> atlas -> power -> vrm",
    ),
    ("bob: open vrm", "the script ended while ann has atlas open and bob has vrm open"),
  )
  with_boards(() => {
    expect play("ann: open atlas\n{lines}") == failed(2, message)
  })
}

test "an edit that a pin hid from the review isn't given to other boards" with scenarios {
  with_boards(() => {
    outcome = play("""
      ann: open atlas
      ann: part vrm cap-10uF 6
      ann: pin atlas power
      ann: review
      ann: commit
      cy: create later
      cy: commit
      """)
    expect outcome == stopped(
      ["ann: reviewed atlas", "  atx-24pin 1", "  cap-10uF 8", "  mosfet 4", "  socket-am5 1"],
      "line 5: atlas no longer follows these edited lists: vrm",
    )

    expect run_command("db list")
      == printed(["atlas@1", "borealis@2", "legacy@3", "power@1", "vrm@1"])
  })
}

test "a commit names each edited list that its board has let go of, and saves nothing"
    with scenarios {
  (actions, names) = each(
    ("pin atlas power; part vrm cap-10uF 6", "vrm"),
    ("unlink atlas power; remove vrm mosfet; part power fuse 1", "power, vrm"),
    ("subassembly atlas typo 1; unlink atlas typo", "typo"),
    // The links end up as they began.
    ("link atlas legacy 1; part legacy led 1; unlink atlas legacy", "legacy"),
    // An edited list follows these two, but the board doesn't. `list` puts a@1 before a-b@1.
    ("subassembly vrm a-b 1; subassembly vrm a 1; pin power vrm", "a, a-b, vrm"),
  )
  lines = ("open atlas; {actions}; commit").split_text("; ").map(action => "ann: {action}")
  with_boards(() => {
    saved = read_file("db/journal")
    expect play(lines.join("\n"))
      == failed(2, "line {lines.size}: atlas no longer follows these edited lists: {names}")
    expect read_file("db/journal") == saved
  })
}

test "any path at the commit will do, and edits that cancel out need none" with scenarios {
  with_boards(() => {
    outcome = play("""
      ann: open atlas
      ann: pin atlas power
      ann: part vrm cap-10uF 6
      ann: unpin atlas power
      ann: commit
      ann: open atlas
      ann: part power fuse 1
      ann: remove power fuse
      ann: pin atlas power
      ann: part vrm mosfet 3
      ann: link atlas vrm 1
      ann: review
      ann: commit
      """)
    expect outcome == printed([
      "ann: committed atlas@4 borealis@4 power@4 vrm@4",
      "ann: reviewed atlas",
      "  atx-24pin 1",
      "  cap-10uF 18",
      "  mosfet 7",
      "  socket-am5 1",
      "ann: committed atlas@5 borealis@5 power@5 vrm@5",
    ])
  })
}

test "a conflict or a cycle is reported ahead of a list that was let go of" with scenarios {
  with_boards(() => {
    expect play("ann: open atlas\nann: pin atlas power\nann: link vrm power 1\nann: commit")
      == failed(2, "line 4: vrm would contain itself: vrm -> power -> vrm")

    outcome = play("""
      ann: open atlas
      bob: open borealis
      ann: part vrm cap-10uF 6
      ann: pin atlas power
      bob: part power fuse 1
      bob: commit
      ann: commit
      """)
    expect outcome == printed(
      [
        "bob: committed atlas@4 borealis@4 power@4",
        "  this shifts atlas, which ann has open",
        "ann: refused, because atlas has shifted",
        "  atlas -> power: changed by bob in commit 4",
      ],
      exit_code: 1,
    )
  })
}

const no_break_space = "\u{a0}"

test "a pasted invisible character is a mistake, and a part that has one can be replaced"
    with scenarios {
  with_no_store(() => {
    // An earlier build wrote this.
    write_file(
      "db/journal",
      `7c05ea15 {"number":1,"commit":{"engineer":"ann","lists":{"atlas":{"parts":{"cap":1},`
        + `"links":{"vrm":{"quantity":1}}},"vrm":{"parts":{"cap`
        + no_break_space
        + `":4},"links":{}}}},"needs_mark":true}`
        + "\n",
    )
    write_file("db/last-commit", "1 90f599e3\n")
    outcome = play("""
      ann: open atlas
      ann: replace cap{no_break_space} cap # pasted{no_break_space}in
      ann: part vrm cap-10µF 2
      ann: review
      ann: commit
      ann: open atlas
      ann: part vrm cap{no_break_space} 4
      ann: commit
      """)
    expect outcome == stopped(
      [
        "ann: replaced cap{no_break_space} with cap",
        "  in vrm: 4",
        "ann: reviewed atlas",
        "  cap 5",
        "  cap-10µF 2",
        "ann: committed atlas@2 vrm@2",
      ],
      "line 7: the name cap{no_break_space} has an invisible character, U+00A0",
    )
  })
}

test "a comment doesn't swallow the actions after a CR" with scenarios {
  with_no_store(() => {
    expect play("# a new board\rann: create atlas\rann: commit\r")
      == failed(2, "line 1: the line has a CR inside it")

    outcome = play(
      "# a new board\r\nann: create atlas\r\nann: commit\r\nann: open atlas\n"
        + "ann: part atlas fuse 1 # for safety\rann: part atlas fan 2\nann: commit\n"
    )
    expect outcome == stopped(["ann: committed atlas@1"], "line 5: the line has a CR inside it")

    expect run_command("db show atlas") == printed(["atlas@1"])
  })
}

test "a comment runs past a form feed or a Unicode separator" with scenarios {
  separator = Char.of(each(u32(0x0c), 0x85, 0x2028, 0x2029)) else panic("those are characters")
  with_no_store(() => {
    expect play("ann: create atlas # new{separator}ann: abort\nann: commit")
      == printed(["ann: committed atlas@1"])
  })
}

test "CRs at the end of a line are ignored, even with no LF after them" with scenarios {
  crs = each("\r", "\r\r\r")
  with_no_store(() => {
    expect play("{crs}\n# a new board{crs}\nann: create atlas {crs}\nann: commit{crs}")
      == printed(["ann: committed atlas@1"])
  })
}

table Content | written: Str         | reviews: Int {
  blank       | ""                   | 0
  comment     | "# note"             | 0
  action      | "ann: review"        | 1
  commented   | "ann: review # note" | 1
}

table Ending | written: Str {
  lf         | "\n"
  cr_lf      | "\r\n"
  cr         | "\r"
  cr_space   | "\r \n"
}

test "however its lines end, each action is played or its line is reported" (
  lines: [(Content, Ending); 5],
) with scenarios {
  var text = "ann: create atlas\n", reviews = 0
  for (content, ending) in lines {
    text.add(content.written + ending.written)
    reviews += content.reviews
  }

  text.add("\nann: abort")
  with_no_store(() => {
    outcome = play(text)
    if outcome.exit_code == 0 { expect outcome.stdout.count("reviewed") == reviews }

    var shown = List<Str>()
    for i, line in text.split('\n').list() {
      if line.split('\r').list()[1..].any(rest => not rest.is_empty()) {
        expect outcome == stopped(shown, "line {i + 1}: the line has a CR inside it")
        return
      }

      if line.starts_with("ann: review") { shown.push("ann: reviewed atlas") }
    }

    expect outcome == printed(shown)
  })
}

test "a file that's missing or damaged exits with 3" with scenarios {
  with_boards(() => {
    expect run_command("db run x") == failed(3, "\"x\": no such file or folder")
    write_file("db/journal", "nonsense\n")
    expect play("") == failed(3, "the store's journal is damaged at commit 1")
  })
}

test "a revision at a damaged end of the journal isn't replaced by another" with scenarios {
  with_boards(() => {
    saved = read_file("db/journal") else panic("the store has a journal")
    damaged = saved[..saved.size - 2] + "XX"
    write_file("db/journal", damaged)
    refusal = failed(3, "the store's journal is damaged at commit 3")
    expect play("cy: create legacy\ncy: part legacy led 1\ncy: commit") == refusal
    expect run_command("db expand legacy@3") == refusal
    expect read_file("db/journal") == damaged
  })
}

test "a run keeps the commit that a restored last-commit leaves out" with scenarios {
  with_restored_mark(() => {
    expect play("cy: open vrm\ncy: review\ncy: part vrm old 6\ncy: commit")
      == printed(["cy: reviewed vrm", "  old 5", "cy: committed atlas@3 vrm@3"])
    expect run_command("db diff atlas@2 atlas") == printed(["atlas@2 -> atlas@3", "  old: 5 -> 6"])
  })
}

test "whatever fails, a run keeps that commit whole" with scenarios {
  with_restored_mark(() => { check_all_or_nothing("db run", reads: ["db expand atlas"]) })
}

test "two commands that find that commit at once act as if one ran after the other" with scenarios {
  set_time_limit(120s)
  with_restored_mark(() => {
    write_file("cy", "cy: create fan\ncy: commit")
    (first, second) = each(("run", "run cy"), ("expand atlas@1", "run cy"))
    check_concurrent("db {first}", "db {second}", reads: ["db list"])
  })
}

test "a board's old revision keeps its parts, and its new one has the change" with scenarios {
  with_boards(() => {
    old_atlas =
      printed(["atlas@1", "  atx-24pin 1", "  cap-10uF 8", "  mosfet 4", "  socket-am5 1"])
    expect run_command("db expand atlas") == old_atlas
    _ = play(conflict)
    expect run_command("db expand atlas@1") == old_atlas
    expect run_command("db expand borealis")
      == printed(["borealis@4", "  atx-24pin 2", "  cap-10uF 24", "  mosfet 8", "  socket-sp5 2"])
    expect run_command("db expand legacy")
      == printed(["legacy@5", "  atx-24pin 1", "  cap-10uF 8", "  fan-header 1", "  mosfet 4"])
  })
}

test "list, show and history" with scenarios {
  with_boards(() => {
    _ = play(conflict)
    expect run_command("db list")
      == printed(["atlas@4", "borealis@4", "legacy@5", "power@4", "vrm@4"])
    expect run_command("db show borealis@2")
      == printed(["borealis@2", "  part socket-sp5 2", "  link power@1 2 following"])
    expect run_command("db show legacy")
      == printed(["legacy@5", "  part fan-header 1", "  link power@1 1 pinned"])
    expect run_command("db history borealis")
      == printed(["borealis@2 by bob: created", "borealis@4 by ann: followed power"])
    expect run_command("db history legacy")
      == printed(["legacy@3 by cy: created", "legacy@5 by cy: edited"])
    expect run_command("db history legacy@3") == printed(["legacy@3 by cy: created"])
  })
}

test "diff shows the totals that differ between any two revisions" with scenarios {
  with_boards(() => {
    _ = play(change_power)
    _ = play("ann: open atlas\nann: part vrm mosfet 3\nann: commit")
    expect run_command("db diff borealis@2 borealis") == printed([
      "borealis@2 -> borealis@5",
      "  cap-10uF: 16 -> 24",
      "  fuse: none -> 2",
      "  mosfet: 8 -> 12",
    ])
    expect run_command("db diff atlas@1 legacy")
      == printed(["atlas@1 -> legacy@3", "  socket-am5: 1 -> none"])
    expect run_command("db diff power@1 legacy") == printed(["power@1 -> legacy@3"])
  })
}

test "diff compares totals exactly, at any size" with scenarios {
  with_no_store(() => {
    _ = play("""
      ann: create a
      ann: subassembly a b 4294967296
      ann: part b cap 4294967296
      ann: part b fet 4294967296
      ann: commit
      ann: open a
      ann: part a cap 1
      ann: commit
      """)
    expect run_command("db diff a@1 a")
      == printed(["a@1 -> a@2", "  cap: 18446744073709551616 -> 18446744073709551617"])
  })
}

test "diff fails for either revision as expand would" with scenarios {
  wanted = each("comet", "atlas@2", "a@")
  with_boards(() => {
    failure = run_command("db expand {wanted}")
    expect failure.exit_code == 2
    expect run_command("db diff {wanted} atlas") == failure
    expect run_command("db diff atlas {wanted}") == failure
  })
}

test "a query for what isn't there says so" with scenarios {
  with_boards(() => {
    query = each("show", "expand", "history")
    expect run_command("db {query} comet") == failed(2, "there's no list named comet")
    expect run_command("db {query} atlas@2") == failed(2, "there's no revision atlas@2")
    expect run_command("db {query} atlas@9") == failed(2, "there's no revision atlas@9")
    expect run_command("db {query} a@") == failed(2, "expected NAME or NAME@REVISION, but found a@")
    expect run_command("typo {query} atlas")
      == failed(3, "\"typo/journal\": no such file or folder")
  })
}

test "a board that's open in one process is shifted by a commit in another" with scenarios {
  with_boards(() => {
    bob = start_command("db run")
    bob.type_text("bob: open borealis\nbob: part vrm mosfet 9\nbob: review\n")
    expect becomes_true(1s, () => bob.stdout().contains("reviewed"))

    expect play(edit_two_lists).exit_code == 0
    bob.type_text("bob: commit\n")
    bob.close_input()
    expect bob.wait_for_exit(1s) == 1
    expect bob.stdout().ends_with("  borealis -> power -> vrm: changed by ann in commit 4\n")
  })
}

test "an update takes in another process's commit, and saves nothing" with scenarios {
  action = each("update", "update 4")
  with_boards(() => {
    bob = start_command("db run")
    bob.type_text("bob: open borealis\nbob: part vrm choke 1\nbob: review\n")
    expect becomes_true(1s, () => bob.stdout().contains("reviewed"))

    expect play(edit_two_lists).exit_code == 0
    saved = read_file("db/journal")
    bob.type_text("bob: {action}\n")
    expect becomes_true(1s, () => bob.stdout().ends_with("    part mosfet: 2 -> 3\n"))
    expect read_file("db/journal") == saved

    bob.type_text("bob: commit\n")
    bob.close_input()
    expect bob.wait_for_exit(1s) == 0
    expect run_command("db show vrm")
      == printed(["vrm@5", "  part cap-10uF 4", "  part choke 1", "  part mosfet 3"])
  })
}

test "two commands at once act as if one ran after the other" with scenarios {
  set_time_limit(120s)
  with_boards(() => {
    write_file("ann", edit_two_lists)
    write_file("cy", "cy: open legacy\ncy: part legacy led 2\ncy: commit")
    (first, second) =
      each(("run ann", "run cy"), ("run ann", "expand atlas"), ("expand atlas", "run ann"))
    check_concurrent("db {first}", "db {second}", reads: ["db list", "db expand atlas"])
  })
}

test "whatever fails, a commit is saved whole or not at all" with scenarios {
  with_boards(() => {
    check_all_or_nothing("db run", input: edit_two_lists, reads: [
      "db list", "db expand atlas", "db expand atlas@1",
    ])
  })
}

test "whatever fails, a new store keeps a first commit that it reported" with scenarios {
  with_no_store(() => {
    outcome = simulate(() => play("ann: create atlas\nann: commit"))
    power_loss()
    expect play("").exit_code == 0
    if outcome.stdout.contains("committed") {
      expect run_command("db list") == printed(["atlas@1"])
    }
  })
}

test "whatever fails, racing engineers lose nothing that was reported or read" with scenarios {
  set_time_limit(120s)
  with_boards(() => {
    outcomes = simulate(() => {
      tasks.map_index(3, i => play("e{i}: open atlas\ne{i}: part vrm part{i} 1\ne{i}: commit"))
    })

    seen = run_command("db show vrm")
    expect seen.exit_code == 0
    for i, outcome in outcomes {
      if outcome.stdout.contains("committed") { expect seen.stdout.contains("part{i}") }
      if outcome.stdout.contains("refused") { expect not seen.stdout.contains("part{i}") }
    }

    power_loss()
    expect run_command("db show vrm") == seen
  })
}

test "a revision that was shown after its writer crashed survives a power cut" with scenarios {
  with_boards(() => {
    _ = simulate(() => play(edit_two_lists))
    seen = run_command("db expand atlas")
    expect seen.exit_code == 0
    power_loss()
    expect run_command("db expand atlas") == seen
  })
}

test "a commit that spans many disk blocks is saved whole or not at all" with scenarios {
  edits = List.filled_by(600, i => "ann: part vrm resistor-{i} 1\n").join("")
  with_boards(() => {
    check_all_or_nothing("db run", input: "ann: open vrm\n{edits}ann: commit", reads: ["db list"])
  })
}

test "a board that pins and follows one list has both of its revisions" with scenarios {
  with_regulator_pinned_and_followed(() => {
    expect run_command("db show legacy")
      == printed(["legacy@3", "  link power@1 1 pinned", "  link vrm@3 1 following"])
    expect run_command("db expand legacy") == printed(["legacy@3", "  LT3045#PBF 1", "  cap 17"])
    expect run_command("db history legacy")
      == printed(["legacy@2 by cy: created", "legacy@3 by bob: followed vrm"])
  })
}

test "committing a cycle is a mistake, and so is ending with a board open" with scenarios {
  with_regulator_pinned_and_followed(() => {
    expect play("ann: open atlas\nann: link vrm atlas 1\nann: commit\n")
      == failed(2, "line 3: vrm would contain itself: vrm -> atlas -> power -> vrm")
    expect play("ann: open atlas@1\nann: review\n") == stopped(
      ["ann: reviewed atlas", "  LT3045#PBF 2", "  cap 24"],
      "the script ended while ann has atlas open",
    )
  })
}

fn has_store() -> Bool { main_host().edit_disk(disk => disk.folders.has("db")) }

test "a query doesn't create a store that's missing, and a run does" with scenarios {
  with_no_store(() => {
    expect run_command("db expand atlas") == failed(3, "\"db/journal\": no such file or folder")
    expect not has_store()
    expect play("").exit_code == 0 and has_store()
  })
}

test "two whole commits past last-commit are damage, and both files are left alone" with scenarios {
  journal = [
    `f4504b0c {"number":1,"commit":{"engineer":"ann","lists":{"vrm":{"parts":{"cap":4},`,
    `1e4ddda8 {"number":2,"commit":{"engineer":"bob","lists":{"vrm":{"parts":{"cap":5},`,
    `77ea84da {"number":3,"commit":{"engineer":"bob","lists":{"vrm":{"parts":{"cap":6},`,
  ]
    .map(start => start + `"links":{}}}},"needs_mark":true}` + "\n")
    .join("")
  with_no_store(() => {
    write_file("db/journal", journal)
    write_file("db/last-commit", "1 90f599e3\n")
    expect play("cy: open vrm\ncy: part vrm cap 7\ncy: commit\n")
      == failed(3, "the store's journal is damaged at commit 2")
    expect read_file("db/journal") == journal and read_file("db/last-commit") == "1 90f599e3\n"
  })
}
