// How a script is read: its mistakes, its characters and its line ends.
import server/scenarios { run_command, write_file }
import ../main { failed, play, printed, stopped, with_boards, with_no_store }

test "a mistake stops the script, and is named with its line" with scenarios {
  (lines, message) = each(
    ("ann: open vrm", "line 2: ann already has atlas open"),
    ("bob: commit", "line 2: bob has no board open"),
    ("bob: update", "line 2: bob has no board open"),
    ("bob: replace mosfet fet", "line 2: bob has no board open"),
    ("ann: replace mosfet", "line 2: expected ENGINEER: replace OLD NEW"),
    ("ann: replace socket-am5 socket-am5", "line 2: socket-am5 can't be replaced with itself"),
    ("ann: replace vrm regulator", "line 2: there's no part vrm anywhere in atlas"),
    (
      "ann: pin atlas power\nann: replace mosfet fet",
      "line 3: mosfet can't be replaced in vrm@1, beneath these pins: atlas -> power@1",
    ),
    ("ann: update 2", "line 2: there's no revision atlas@2"),
    ("ann: update last", "line 2: expected a revision's number, but found last"),
    ("bob: open atlas@2", "line 2: there's no revision atlas@2"),
    ("ann: part vrm", "line 2: expected ENGINEER: part LIST PART QUANTITY"),
    ("ann: part legacy led 1", "line 2: atlas doesn't reach legacy through unpinned links"),
    ("ann: link vrm video 1", "line 2: there's no list named video"),
    ("ann: pin atlas power@2", "line 2: there's no revision power@2"),
    (
      "ann: link vrm atlas 1\nann: commit",
      "line 3: vrm would contain itself: vrm -> atlas -> power -> vrm",
    ),
    ("bob: open vrm", "the script ended while ann has atlas open and bob has vrm open"),
  )
  with_boards(() => {
    expect play("ann: open atlas\n{lines}") == failed(2, message)
  })
}

const no_break_space = "\u{a0}"

test "a pasted invisible character is a mistake, and a part that has one can be replaced"
    with scenarios {
  with_no_store(() => {
    // An earlier build wrote this.
    write_file(
      "db/journal",
      `7c05ea15 {"number":1,"commit":{"engineer":"ann","lists":{"atlas":{"parts":{"cap":1},`
        + `"links":{"vrm":{"quantity":1}}},"vrm":{"parts":{"cap`
        + no_break_space
        + `":4},"links":{}}}},"needs_mark":true}`
        + "\n",
    )
    write_file("db/last-commit", "1 90f599e3\n")
    outcome = play("""
      ann: open atlas
      ann: replace cap{no_break_space} cap # pasted{no_break_space}in
      ann: part vrm cap-10µF 2
      ann: review
      ann: commit
      ann: open atlas
      ann: part vrm cap{no_break_space} 4
      ann: commit
      """)
    expect outcome == stopped(
      [
        "ann: replaced cap{no_break_space} with cap",
        "  in vrm: 4",
        "ann: reviewed atlas",
        "  cap 5",
        "  cap-10µF 2",
        "ann: committed atlas@2 vrm@2",
      ],
      "line 7: the name cap{no_break_space} has an invisible character, U+00A0",
    )
  })
}

test "a comment doesn't swallow the actions after a CR" with scenarios {
  with_no_store(() => {
    expect play("# a new board\rann: create atlas\rann: commit\r")
      == failed(2, "line 1: the line has a CR inside it")

    outcome = play(
      "# a new board\r\nann: create atlas\r\nann: commit\r\nann: open atlas\n"
        + "ann: part atlas fuse 1 # for safety\rann: part atlas fan 2\nann: commit\n"
    )
    expect outcome == stopped(["ann: committed atlas@1"], "line 5: the line has a CR inside it")

    expect run_command("db show atlas") == printed(["atlas@1"])
  })
}

test "a comment runs past a form feed or a Unicode separator" with scenarios {
  separator = Char.of(each(u32(0x0c), 0x85, 0x2028, 0x2029)) else panic("those are characters")
  with_no_store(() => {
    expect play("ann: create atlas # new{separator}ann: abort\nann: commit")
      == printed(["ann: committed atlas@1"])
  })
}

test "CRs at the end of a line are ignored, even with no LF after them" with scenarios {
  crs = each("\r", "\r\r\r")
  with_no_store(() => {
    expect play("{crs}\n# a new board{crs}\nann: create atlas {crs}\nann: commit{crs}")
      == printed(["ann: committed atlas@1"])
  })
}

table Content | written: Str         | reviews: Int {
  blank       | ""                   | 0
  comment     | "# note"             | 0
  action      | "ann: review"        | 1
  commented   | "ann: review # note" | 1
}

table Ending | written: Str {
  lf         | "\n"
  cr_lf      | "\r\n"
  cr         | "\r"
  cr_space   | "\r \n"
}

test "however its lines end, each action is played or its line is reported" (
  lines: [(Content, Ending); 5],
) with scenarios {
  var text = "ann: create atlas\n", reviews = 0
  for (content, ending) in lines {
    text.add(content.written + ending.written)
    reviews += content.reviews
  }

  text.add("\nann: abort")
  with_no_store(() => {
    outcome = play(text)
    if outcome.exit_code == 0 { expect outcome.stdout.count("reviewed") == reviews }

    var shown = List<Str>()
    for i, line in text.split('\n').list() {
      if line.split('\r').list()[1..].any(rest => not rest.is_empty()) {
        expect outcome == stopped(shown, "line {i + 1}: the line has a CR inside it")
        return
      }

      if line.starts_with("ann: review") { shown.push("ann: reviewed atlas") }
    }

    expect outcome == printed(shown)
  })
}
