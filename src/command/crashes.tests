// Damaged files, a last-commit that was set back, and faults as a commit is saved.
import tasks
import server/scenarios {
  check_all_or_nothing, check_concurrent, power_loss, read_file, run_command, write_file,
}
import ../main {
  edit_two_lists, failed, play, printed, with_boards, with_no_store, with_restored_mark,
}

test "a file that's missing or damaged exits with 3" with scenarios {
  with_boards(() => {
    expect run_command("db run x") == failed(3, "\"x\": no such file or folder")
    write_file("db/journal", "nonsense\n")
    expect play("") == failed(3, "the store's journal is damaged at commit 1")
  })
}

test "a revision at a damaged end of the journal isn't replaced by another" with scenarios {
  with_boards(() => {
    saved = read_file("db/journal") else panic("the store has a journal")
    damaged = saved[..saved.size - 2] + "XX"
    write_file("db/journal", damaged)
    refusal = failed(3, "the store's journal is damaged at commit 3")
    expect play("cy: create legacy\ncy: part legacy led 1\ncy: commit") == refusal
    expect run_command("db expand legacy@3") == refusal
    expect read_file("db/journal") == damaged
  })
}

test "two whole commits past last-commit are damage, and both files are left alone" with scenarios {
  journal = [
    `f4504b0c {"number":1,"commit":{"engineer":"ann","lists":{"vrm":{"parts":{"cap":4},`,
    `1e4ddda8 {"number":2,"commit":{"engineer":"bob","lists":{"vrm":{"parts":{"cap":5},`,
    `77ea84da {"number":3,"commit":{"engineer":"bob","lists":{"vrm":{"parts":{"cap":6},`,
  ]
    .map(start => start + `"links":{}}}},"needs_mark":true}` + "\n")
    .join("")
  with_no_store(() => {
    write_file("db/journal", journal)
    write_file("db/last-commit", "1 90f599e3\n")
    expect play("cy: open vrm\ncy: part vrm cap 7\ncy: commit\n")
      == failed(3, "the store's journal is damaged at commit 2")
    expect read_file("db/journal") == journal and read_file("db/last-commit") == "1 90f599e3\n"
  })
}

test "a run keeps the commit that a restored last-commit leaves out" with scenarios {
  with_restored_mark(() => {
    expect play("cy: open vrm\ncy: review\ncy: part vrm old 6\ncy: commit")
      == printed(["cy: reviewed vrm", "  old 5", "cy: committed atlas@3 vrm@3"])
    expect run_command("db diff atlas@2 atlas") == printed(["atlas@2 -> atlas@3", "  old: 5 -> 6"])
  })
}

test "whatever fails, a run keeps that commit whole" with scenarios {
  with_restored_mark(() => { check_all_or_nothing("db run", reads: ["db expand atlas"]) })
}

test "two commands that find that commit at once act as if one ran after the other" with scenarios {
  set_time_limit(120s)
  with_restored_mark(() => {
    write_file("cy", "cy: create fan\ncy: commit")
    (first, second) = each(("run", "run cy"), ("expand atlas@1", "run cy"))
    check_concurrent("db {first}", "db {second}", reads: ["db list"])
  })
}

test "whatever fails, a commit is saved whole or not at all" with scenarios {
  with_boards(() => {
    check_all_or_nothing("db run", input: edit_two_lists, reads: [
      "db list", "db expand atlas", "db expand atlas@1",
    ])
  })
}

test "whatever fails, a new store keeps a first commit that it reported" with scenarios {
  with_no_store(() => {
    outcome = simulate(() => play("ann: create atlas\nann: commit"))
    power_loss()
    expect play("").exit_code == 0
    if outcome.stdout.contains("committed") {
      expect run_command("db list") == printed(["atlas@1"])
    }
  })
}

test "whatever fails, racing engineers lose nothing that was reported or read" with scenarios {
  set_time_limit(120s)
  with_boards(() => {
    outcomes = simulate(() => {
      tasks.map_index(3, i => play("e{i}: open atlas\ne{i}: part vrm part{i} 1\ne{i}: commit"))
    })

    seen = run_command("db show vrm")
    expect seen.exit_code == 0
    for i, outcome in outcomes {
      if outcome.stdout.contains("committed") { expect seen.stdout.contains("part{i}") }
      if outcome.stdout.contains("refused") { expect not seen.stdout.contains("part{i}") }
    }

    power_loss()
    expect run_command("db show vrm") == seen
  })
}

test "a revision that was shown after its writer crashed survives a power cut" with scenarios {
  with_boards(() => {
    _ = simulate(() => play(edit_two_lists))
    seen = run_command("db expand atlas")
    expect seen.exit_code == 0
    power_loss()
    expect run_command("db expand atlas") == seen
  })
}

test "a commit that spans many disk blocks is saved whole or not at all" with scenarios {
  edits = List.filled_by(600, i => "ann: part vrm resistor-{i} 1\n").join("")
  with_boards(() => {
    check_all_or_nothing("db run", input: "ann: open vrm\n{edits}ann: commit", reads: ["db list"])
  })
}
