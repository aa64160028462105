import ../samples { commit_of, holding, three_boards }

test "a revision is opened at the last moment when it was the latest" {
  var catalog = three_boards()
  catalog.add(commit_of([("audio", holding("codec", 2))]))
  catalog.add(commit_of([("vrm", holding("cap", 6))]))
  catalog.add(commit_of([("legacy", holding("led", 1))]))
  expect [2, 3, 4].map(number => Session.open(catalog, "atlas", number).opened_at) == [2, 3, 5]
  expect Session.open(catalog, "power", 1).opened_at == 3
  expect Session.open(catalog, "atlas", each(0, 1, 5, 6)) fails Flaw.no_revision("atlas", _)
  expect Session.open(catalog, "missing", 1) fails Flaw.no_list("missing")
}

test "an update can't go back, or to a revision that the board never had" {
  var catalog = three_boards()
  catalog.add(commit_of([("vrm", holding("cap", 6))]))
  session = Session.open(catalog, "power")
  catalog.add(commit_of([("audio", holding("codec", 2))]))
  expect session.moment_of(catalog, each(none, 3)) == 4
  expect session.moment_of(catalog, 1) fails EditError.too_old("power", 1, 3)
  expect session.moment_of(catalog, each(0, 2, 4, 5)) fails Flaw.no_revision("power", _)
}
