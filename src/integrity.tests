import ./samples { commit_of, following, pinning, three_boards }

test "a link needs something to lead to" {
  catalog = three_boards()
  expect check(catalog, commit_of([("new", following(["video"]))])) fails :no_list("video")
  check(catalog, commit_of([("new", following(["video"])), ("video", following([]))]))
}

test "a pin needs a revision that's already committed" {
  commit = commit_of([("new", pinning("power", each(0, 2, 3))), ("power", following([]))])
  expect check(three_boards(), commit) fails :no_revision("power", _)
}

test "a list can't follow itself, or anything above it" {
  commit = commit_of([("vrm", following([each("vrm", "power", "atlas")]))])
  expect check(three_boards(), commit) fails :cycle(_)
}

test "new lists can't follow each other in a circle" {
  commit = commit_of([("a", following(["b"])), ("b", following(["a"]))])
  expect check(Catalog(), commit) fails :cycle(_)
}

test "a pin breaks a cycle" {
  check(three_boards(), commit_of([("vrm", pinning("atlas", 2))]))
  check(three_boards(), commit_of([("vrm", following(["legacy"]))]))
}

test "one commit can turn a link around" {
  check(three_boards(), commit_of([("vrm", following(["power"])), ("power", following([]))]))
}
