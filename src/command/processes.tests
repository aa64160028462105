// Several commands that use one store at once.
import server/scenarios {
  becomes_true, check_concurrent, read_file, run_command, start_command, write_file,
}
import ../main { edit_two_lists, play, printed, with_boards }

test "a board that's open in one process is shifted by a commit in another" with scenarios {
  with_boards(() => {
    bob = start_command("db run")
    bob.type_text("bob: open borealis\nbob: part vrm mosfet 9\nbob: review\n")
    expect becomes_true(1s, () => bob.stdout().contains("reviewed"))

    expect play(edit_two_lists).exit_code == 0
    bob.type_text("bob: commit\n")
    bob.close_input()
    expect bob.wait_for_exit(1s) == 1
    expect bob.stdout().ends_with("  borealis -> power -> vrm: changed by ann in commit 4\n")
  })
}

test "an update takes in another process's commit, and saves nothing" with scenarios {
  action = each("update", "update 4")
  with_boards(() => {
    bob = start_command("db run")
    bob.type_text("bob: open borealis\nbob: part vrm choke 1\nbob: review\n")
    expect becomes_true(1s, () => bob.stdout().contains("reviewed"))

    expect play(edit_two_lists).exit_code == 0
    saved = read_file("db/journal")
    bob.type_text("bob: {action}\n")
    expect becomes_true(1s, () => bob.stdout().ends_with("    part mosfet: 2 -> 3\n"))
    expect read_file("db/journal") == saved

    bob.type_text("bob: commit\n")
    bob.close_input()
    expect bob.wait_for_exit(1s) == 0
    expect run_command("db show vrm")
      == printed(["vrm@5", "  part cap-10uF 4", "  part choke 1", "  part mosfet 3"])
  })
}

test "two commands at once act as if one ran after the other" with scenarios {
  set_time_limit(120s)
  with_boards(() => {
    write_file("ann", edit_two_lists)
    write_file("cy", "cy: open legacy\ncy: part legacy led 2\ncy: commit")
    (first, second) =
      each(("run ann", "run cy"), ("run ann", "expand atlas"), ("expand atlas", "run ann"))
    check_concurrent("db {first}", "db {second}", reads: ["db list", "db expand atlas"])
  })
}
