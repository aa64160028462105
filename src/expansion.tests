import ./catalog { Catalog }
import ./samples { commit_of, following, holding, pinning, three_boards }

fn expanded(
  catalog: Catalog,
  root: Str,
  stamp: Stamp,
  drafts: Map<Text, PartsList> = Map(),
) -> Text {
  totals = expand(Snapshot { catalog, stamp, drafts }, root)
  totals.map((part, total) => "{part}={total}").sorted().join(" ")
}

test "quantities multiply down the links, and old revisions stay as they were" {
  var catalog = three_boards()
  catalog.add(commit_of([("vrm", holding("cap", 5))]))
  expect expanded(catalog, "borealis", 2) == "cap=24"
  expect expanded(catalog, "borealis", 3) == "cap=30"
  expect expanded(catalog, "atlas", 3) == "cap=10 codec=1"
}

test "a pin freezes all that's beneath it, even beside the latest revision or a draft" {
  var catalog = three_boards()
  catalog.add(commit_of([("vrm", holding("mlcc", 5)), ("rack", following(["legacy", "power"]))]))
  expect expanded(catalog, "rack", 3) == "cap=8 mlcc=10"

  drafts = commit_of([("vrm", holding("polymer", 1))]).lists
  expect expanded(catalog, "rack", 3, drafts) == "cap=8 polymer=2"
}

test "a list can hold its own earlier revision" {
  var catalog = three_boards()
  catalog.add(commit_of([("vrm", pinning("power", 1))]))
  expect expanded(catalog, "power", 3) == "cap=16"
}

test "drafts that form a cycle have no expansion" {
  drafts = commit_of([("vrm", following(["atlas"]))]).lists
  expect expanded(three_boards(), "atlas", 2, drafts) fails :cycle(_)
}

test "2^100 paths to a part are counted exactly" {
  var catalog = Catalog()
  catalog.add(commit_of([("a0", holding("cap", 1)), ("b0", holding("cap", 1))]))
  for level in 1..=100 {
    below = following(["a{level - 1}", "b{level - 1}"])
    catalog.add(commit_of([("a{level}", below), ("b{level}", below)]))
  }

  expect expanded(catalog, "a100", 101) == "cap=1267650600228229401496703205376"
}
