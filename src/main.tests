// What the tests in command/ share. Each of those runs the real main on a simulated machine.
import server/scenarios { CommandResult, read_file, run_command, write_file }

// Scripts that several tests play.

const boards: [u8] = embed "../examples/boards.txt"
pub const conflict: [u8] = embed "../examples/conflict.txt"
pub const retry: [u8] = embed "../examples/retry.txt"

// Bob changes the power section that atlas@1 has, in commit 4.
pub const change_power = """
  bob: open borealis
  bob: part vrm cap-10uF 6
  bob: part power fuse 1
  bob: commit
  """

pub const edit_two_lists =
  "ann: open atlas\nann: part vrm mosfet 3\nann: part atlas led 1\nann: commit"

// Running the command, and what it can answer.

pub fn play(lines: [u8]) -> CommandResult { run_command("db run", input: lines) }

pub fn printed(lines: [Str], exit_code: Int = 0) -> CommandResult {
  CommandResult { exit_code, stdout: lines.map(line => "{line}\n").join("") }
}

pub fn failed(exit_code: Int, message: Str) -> CommandResult {
  CommandResult { exit_code, stderr: "assemblies: {message}\n" }
}

// A script printed these lines, and then stopped at a mistake.
pub fn stopped(lines: [Str], mistake: Str) -> CommandResult {
  CommandResult { ..failed(2, mistake), stdout: printed(lines).stdout }
}

// The stores that scenes start from, each in the folder db.

// Runs a scene on a machine where the folder db doesn't exist yet.
pub fn with_no_store(scene: fn()) { scenarios.run(main, autostart: false, scene) }

// Runs a scene on a store that holds the three example boards.
pub fn with_boards(scene: fn()) {
  with_no_store(() => {
    expect play(boards).exit_code == 0
    scene()
  })
}

// For updates that stop between two changes. Bob changes vrm in commit 4, and ann does in commit 5.
pub fn with_regulator_changed_twice(scene: fn()) {
  with_boards(() => {
    expect play(change_power + "\nann: open atlas\nann: part vrm mosfet 3\nann: commit").exit_code
      == 0
    scene()
  })
}

// For opening atlas at one old revision and updating to another. It has 1, 4, 5, 6, 8 and 9.
pub fn with_many_atlas_revisions(scene: fn()) {
  with_regulator_changed_twice(() => {
    outcome = play("""
      bob: open vrm
      bob: part vrm choke 1
      bob: commit
      cy: open legacy
      cy: link legacy vrm@5 1
      cy: commit
      bob: open vrm
      bob: remove vrm choke
      bob: commit
      ann: open atlas
      ann: part atlas fan-header 2
      ann: commit
      """)
    expect outcome.exit_code == 0
    scene()
  })
}

// Ann replaces a capacitor throughout atlas, whose power section borealis shares, in commit 3.
pub fn with_replaced_capacitor(scene: fn()) {
  with_no_store(() => {
    outcome = play("""
      ann: create atlas
      ann: part atlas socket-am5 1
      ann: part atlas cap-10uF 3
      ann: subassembly atlas vrm 1
      ann: part vrm cap-10uF 4
      ann: part vrm mosfet 2
      ann: subassembly atlas power 1
      ann: part power cap-10uF 1
      ann: part power cap-22uF 2
      ann: link power vrm 2
      ann: commit
      bob: create borealis
      bob: part borealis cap-10uF 5
      bob: link borealis power 2
      bob: commit
      ann: open atlas
      ann: replace cap-10uF cap-22uF
      ann: review
      ann: commit
      """)
    expect outcome == printed([
      "ann: committed atlas@1 power@1 vrm@1",
      "bob: committed borealis@2",
      "ann: replaced cap-10uF with cap-22uF",
      "  in atlas: 3",
      "  in power: 1",
      "  in vrm: 4",
      "ann: reviewed atlas",
      "  cap-22uF 18",
      "  mosfet 6",
      "  socket-am5 1",
      "ann: committed atlas@3 borealis@3 power@3 vrm@3",
    ])
    scene()
  })
}

// Atlas follows vrm, which has `old 4`, in commit 1.
pub fn with_old_part(scene: fn()) {
  with_no_store(() => {
    expect play("ann: create atlas\nann: subassembly atlas vrm 1\nann: part vrm old 4\nann: commit")
      == printed(["ann: committed atlas@1 vrm@1"])
    scene()
  })
}

// Bob commits `old 5` as vrm@2, and then the earlier last-commit is restored.
pub fn with_restored_mark(scene: fn()) {
  with_old_part(() => {
    earlier = read_file("db/last-commit") else panic("the store has a mark")
    expect play("bob: open vrm\nbob: part vrm old 5\nbob: commit").exit_code == 0
    write_file("db/last-commit", earlier)
    scene()
  })
}

// Legacy pins the power section and follows the regulator beneath it, which bob changes in
// commit 3.
pub fn with_regulator_pinned_and_followed(scene: fn()) {
  with_no_store(() => {
    write_file(
      "boards.txt",
      """
        # Legacy pins the power section, and follows the regulator.
        ann: create atlas
        ann: subassembly atlas power 2
        ann: part power LT3045#PBF 1 # a part number may hold a #
        ann: subassembly power vrm 3
        ann: part vrm cap 4
        ann: commit
        cy: create legacy
        cy: link legacy power 1
        cy: pin legacy power
        cy: link legacy vrm 1
        cy: commit
        bob: open vrm
        bob: part vrm cap 5
        bob: commit
        """,
    )
    expect run_command("db run boards.txt") == printed([
      "ann: committed atlas@1 power@1 vrm@1",
      "cy: committed legacy@2",
      "bob: committed atlas@3 legacy@3 power@3 vrm@3",
    ])
    scene()
  })
}
