import ./samples { commit_of, holding }

test "a list reads as each commit left it" {
  var versions = Versions()
  versions.add(commit_of([("audio", holding("codec", 1))]))
  versions.add(commit_of([("power", holding("cap", 4))]))
  versions.add(commit_of([("audio", holding("codec", 2))]))
  versions.add(commit_of([("power", holding("cap", 6))], "bob"))

  expect versions.at("power", each(0, 1)) is none
  expect versions.at("power", each(2, 3)) == holding("cap", 4)
  expect versions.latest("power") == holding("cap", 6)
  expect versions.latest("video") is none
  expect versions.edits_after("power", 0, 4) == [2, 4]
    and versions.edits_after("power", 2, 4) == [4]
  expect versions.edits_after("power", 0, 3) == [2] and versions.edits_after("power", 2, 3) == []
  expect versions.engineer(4) == "bob"
}
