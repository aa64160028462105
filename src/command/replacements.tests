// What a replacement changes, how it clashes in an update, and what keeps its old part out.
import server/scenarios { read_file, run_command }
import ../main {
  change_power, failed, play, printed, stopped, with_boards, with_old_part, with_replaced_capacitor,
}

test "a replacement changes each of my lists once, and no other list" with scenarios {
  with_replaced_capacitor(() => {
    expect run_command("db diff borealis@2 borealis")
      == printed(["borealis@2 -> borealis@3", "  cap-10uF: 23 -> 5", "  cap-22uF: 4 -> 22"])
    expect play("ann: open atlas\nann: replace cap-10uF cap-22uF\nann: commit")
      == failed(2, "line 2: there's no part cap-10uF anywhere in atlas")
  })
}

test "replacements can cancel out, and leave a list of the part's name alone" with scenarios {
  with_replaced_capacitor(() => {
    outcome = play("""
      cy: open atlas
      cy: replace mosfet fet
      cy: replace fet mosfet
      cy: commit
      cy: open atlas
      cy: subassembly atlas fan 2
      cy: part fan fan 3
      cy: replace fan blower
      cy: review
      cy: commit
      """)
    expect outcome == printed([
      "cy: replaced mosfet with fet",
      "  in vrm: 2",
      "cy: replaced fet with mosfet",
      "  in vrm: 2",
      "cy: nothing to commit, and atlas hasn't shifted",
      "cy: replaced fan with blower",
      "  in fan: 3",
      "cy: reviewed atlas",
      "  blower 6",
      "  cap-22uF 18",
      "  mosfet 6",
      "  socket-am5 1",
      "cy: committed atlas@4 fan@4",
    ])
  })
}

test "a replacement clashes as its edits would, and is settled the same way" with scenarios {
  with_replaced_capacitor(() => {
    outcome = play("""
      bob: open borealis
      bob: replace mosfet fet
      ann: open vrm
      ann: part vrm mosfet 3
      ann: commit
      bob: update
      bob: replace fet mosfet
      bob: update
      bob: replace mosfet fet
      bob: commit
      """)
    expect outcome == printed(
      [
        "bob: replaced mosfet with fet",
        "  in vrm: 2",
        "ann: committed atlas@4 borealis@4 power@4 vrm@4",
        "  this shifts borealis, which bob has open",
        "bob: can't update borealis",
        "  borealis -> power -> vrm: changed by ann in commit 4",
        "    part mosfet: 2 -> 3, clashes with my none",
        "bob: replaced fet with mosfet",
        "  in vrm: 2",
        "bob: updated borealis@4",
        "  borealis -> power -> vrm: changed by ann in commit 4",
        "    part mosfet: 2 -> 3",
        "bob: replaced mosfet with fet",
        "  in vrm: 3",
        "bob: committed atlas@5 borealis@5 power@5 vrm@5",
      ],
      exit_code: 1,
    )
  })
}

test "a sum may reach the largest quantity, and the first list to pass it is named" with scenarios {
  // Atlas links to vrm before power, so a walk would meet them in the other order.
  (in_power, first) = each(("1", "vrm"), ("9223372036854775807", "power"))
  with_replaced_capacitor(() => {
    outcome = play("""
      ann: open atlas
      ann: part vrm choke 9223372036854775805
      ann: part power choke {in_power}
      ann: replace mosfet choke
      ann: replace cap-22uF choke
      ann: commit
      """)
    expect outcome == stopped(
      ["ann: replaced mosfet with choke", "  in vrm: 2"],
      "line 5: {first} would hold more than 9223372036854775807 of choke",
    )
  })
}

test "a replacement names the pins that hold its part, and works once they're gone" with scenarios {
  // Legacy's own pin is beneath one of atlas's, and the pin to fan holds no mosfet.
  setup = """
    ann: open atlas
    ann: link atlas legacy@3 1
    ann: link atlas fan@4 1
    ann: link atlas vrm@1 1
    """
  with_boards(() => {
    expect play("cy: create fan\ncy: part fan fet 1\ncy: commit").exit_code == 0
    expect play("{setup}\nann: replace mosfet fet\nann: commit") == failed(
      2,
      "line 5: mosfet can't be replaced in vrm@1, beneath these pins: "
        + "atlas -> legacy@3, atlas -> vrm@1",
    )

    outcome = play("""
      {setup}
      ann: unlink atlas legacy
      ann: unpin atlas vrm
      ann: replace mosfet fet
      ann: review
      ann: abort
      """)
    expect outcome == printed([
      "ann: replaced mosfet with fet",
      "  in vrm: 2",
      "ann: reviewed atlas",
      "  atx-24pin 1",
      "  cap-10uF 12",
      "  fet 7",
      "  socket-am5 1",
    ])
  })
}

test "a replacement clashes with another change to either of its parts" with scenarios {
  with_old_part(() => {
    outcome = play("""
      ann: open atlas
      ann: replace old new
      bob: open vrm
      bob: replace old other
      bob: commit
      ann: update
      ann: replace new old
      ann: update
      ann: replace other new
      bob: open vrm
      bob: part vrm new 4
      bob: commit
      ann: update
      ann: review
      ann: abort
      """)
    expect outcome == printed(
      [
        "ann: replaced old with new",
        "  in vrm: 4",
        "bob: replaced old with other",
        "  in vrm: 4",
        "bob: committed atlas@2 vrm@2",
        "  this shifts atlas, which ann has open",
        "ann: can't update atlas",
        "  atlas -> vrm: changed by bob in commit 2",
        "    part old: 4 -> none, clashes with my replacement",
        "    part other: none -> 4",
        "ann: replaced new with old",
        "  in vrm: 4",
        "ann: updated atlas@2",
        "  atlas -> vrm: changed by bob in commit 2",
        "    part old: 4 -> none",
        "    part other: none -> 4",
        "ann: replaced other with new",
        "  in vrm: 4",
        "bob: committed atlas@3 vrm@3",
        "  this shifts atlas, which ann has open",
        "ann: can't update atlas",
        "  atlas -> vrm: changed by bob in commit 3",
        "    part new: none -> 4, clashes with my replacement",
        "ann: reviewed atlas",
        "  new 4",
      ],
      exit_code: 1,
    )
  })
}

test "the same replacement on both sides merges, and a longer chain clashes" with scenarios {
  with_old_part(() => {
    outcome = play("""
      ann: open atlas
      ann: replace old new
      ann: replace new newer
      cy: open atlas
      cy: replace old new
      cy: part vrm fuse 1
      bob: open vrm
      bob: replace old new
      bob: part vrm choke 2
      bob: commit
      cy: update
      cy: review
      ann: update
      ann: abort
      cy: commit
      """)
    expect outcome == printed(
      [
        "ann: replaced old with new",
        "  in vrm: 4",
        "ann: replaced new with newer",
        "  in vrm: 4",
        "cy: replaced old with new",
        "  in vrm: 4",
        "bob: replaced old with new",
        "  in vrm: 4",
        "bob: committed atlas@2 vrm@2",
        "  this shifts atlas, which ann has open",
        "  this shifts atlas, which cy has open",
        "cy: updated atlas@2",
        "  atlas -> vrm: changed by bob in commit 2",
        "    part choke: none -> 2",
        "    part new: none -> 4",
        "    part old: 4 -> none",
        "cy: reviewed atlas",
        "  choke 2",
        "  fuse 1",
        "  new 4",
        "ann: can't update atlas",
        "  atlas -> vrm: changed by bob in commit 2",
        "    part choke: none -> 2",
        "    part new: none -> 4, clashes with my replacement",
        "    part old: 4 -> none, clashes with my replacement",
        "cy: committed atlas@3 vrm@3",
      ],
      exit_code: 1,
    )
  })
}

test "a replaced part that an update or a pin brings back can't be committed" with scenarios {
  with_old_part(() => {
    expect play("""
      ann: open atlas
      ann: replace old new
      bob: open vrm
      bob: subassembly vrm filter 1
      bob: part filter old 2
      bob: commit
      ann: update
      ann: commit
      """)
      == stopped(
        [
          "ann: replaced old with new",
          "  in vrm: 4",
          "bob: committed atlas@2 filter@2 vrm@2",
          "  this shifts atlas, which ann has open",
          "ann: updated atlas@2",
          "  atlas -> vrm: changed by bob in commit 2",
          "    link filter: none -> 1 following",
        ],
        "line 8: atlas still holds these replaced parts: old in filter",
      )

    expect play("""
      ann: open atlas
      ann: subassembly atlas power 1
      ann: link power filter 2
      ann: replace old new
      ann: pin power filter
      ann: commit
      """)
      == stopped(
        ["ann: replaced old with new", "  in filter: 2", "  in vrm: 4"],
        "line 6: atlas still holds these replaced parts: old in filter@2",
      )

    // Replacing it again settles that, and a part that I put back myself may stay.
    outcome = play("""
      ann: open atlas@1
      ann: replace old new
      ann: update
      ann: replace old new
      ann: commit
      ann: open atlas
      ann: replace new newer
      ann: part filter new 1
      ann: review
      ann: commit
      """)
    expect outcome == printed([
      "ann: replaced old with new",
      "  in vrm: 4",
      "ann: updated atlas@2",
      "  atlas -> vrm: changed by bob in commit 2",
      "    link filter: none -> 1 following",
      "ann: replaced old with new",
      "  in filter: 2",
      "ann: committed atlas@3 filter@3 vrm@3",
      "ann: replaced new with newer",
      "  in filter: 2",
      "  in vrm: 4",
      "ann: reviewed atlas",
      "  new 1",
      "  newer 6",
      "ann: committed atlas@4 filter@4 vrm@4",
    ])
  })
}

test "a commit names every replaced part and where it is, even with nothing to save"
    with scenarios {
  with_boards(() => {
    outcome = play("""
      ann: open atlas
      ann: replace mosfet fet
      ann: replace cap-10uF mlcc
      bob: open atlas
      bob: replace mosfet fet
      bob: replace cap-10uF mlcc
      bob: commit
      bob: open atlas
      bob: part power mosfet 1
      bob: link atlas legacy 1
      bob: commit
      ann: update
      ann: commit
      """)
    expect outcome.exit_code == 2
    expect outcome.stderr
      == "assemblies: line 13: atlas still holds these replaced parts: "
        + "cap-10uF in vrm@1; mosfet in power, vrm@1\n"
  })
}

test "a refusal or another mistake comes ahead of a replaced part, and none saves" with scenarios {
  (action, ending) = each(
    ("review", "atlas still holds these replaced parts: mosfet in vrm@1"),
    ("link vrm atlas 1", "vrm would contain itself: vrm -> atlas -> power -> vrm"),
    ("unlink atlas power", "atlas no longer follows these edited lists: vrm"),
  )
  lines = "ann: open atlas\nann: replace mosfet fet\nann: link atlas legacy 1\nann: {action}\n"
  with_boards(() => {
    saved = read_file("db/journal")
    outcome = play("{lines}ann: commit")
    expect outcome.exit_code == 2 and outcome.stderr == "assemblies: line 5: {ending}\n"
    expect read_file("db/journal") == saved

    refusal = play("{lines}{change_power}\nann: commit")
    expect refusal.exit_code == 1 and refusal.stdout.contains("ann: refused")
  })
}

test "a part stops counting as replaced once I put it back, or close the board" with scenarios {
  actions = each("part atlas mosfet 1", "replace socket-am5 mosfet", "abort\nann: open atlas")
  with_boards(() => {
    outcome = play("""
      ann: open atlas
      ann: replace mosfet fet
      ann: {actions}
      ann: link atlas legacy 1
      ann: commit
      """)
    expect outcome.exit_code == 0 and outcome.stdout.contains("ann: committed atlas@4")
  })
}
