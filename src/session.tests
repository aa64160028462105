import ./samples { commit_of, holding, three_boards }

test "a session doesn't see what's committed after it opens" {
  var catalog = three_boards()
  var session = Session.open(catalog, "borealis")
  catalog.add(commit_of([("vrm", holding("mlcc", 9))]))
  session.apply(catalog, "vrm", :set_part("cap", 5))
  expect session.apply(catalog, "borealis", :pin("power", 3)) fails EditError.too_new("power", 3)
  session.apply(catalog, "borealis", :pin("power", none))

  lists = session.into_proposal(catalog, "ann").commit.lists
  expect lists["vrm"] == holding("cap", 5) and lists["borealis"].links["power"].pin == 1
}
