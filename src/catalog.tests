import ./samples { commit_of, following, holding, pinning, three_boards }

fn change_vrm(edit catalog: Catalog) -> Text {
  catalog.add(commit_of([("vrm", holding("cap", 6))])).keys().sorted().join(" ")
}

test "a change revises each list above it, and stops at a pin" {
  var catalog = three_boards()
  revised = change_vrm(edit catalog)
  expect revised == "atlas borealis power vrm"
  expect catalog.revisions.of("atlas") == [2, 3]
  expect catalog.revisions.of(each("legacy", "audio")) == [2]
  expect catalog.revisions.as_of("power", 2) == 1 and not catalog.revisions.has("power", 2)
}

test "a change follows the links as they are now" {
  var catalog = three_boards()
  catalog.add(commit_of([
    ("atlas", pinning("power", 1)),
    ("borealis", following([])),
    ("legacy", following(["power"])),
  ]))
  revised = change_vrm(edit catalog)
  expect revised == "legacy power vrm"
}

test "a list that reaches a change two ways gets one revision" {
  var catalog = three_boards()
  catalog.add(commit_of([("atlas", following(["power", "vrm"]))]))
  _ = change_vrm(edit catalog)
  expect catalog.revisions.of("atlas") == [2, 3, 4]
}
