import ./parts { PartsList }
import ./samples { commit_of, following, holding, pinning, three_boards }

// The paths that stop an engineer's commit of `mine`, when a colleague has committed `theirs`.
fn paths(board: Str, mine: [(Text, PartsList)], theirs: [(Text, PartsList)]) -> List<Text> {
  var catalog = three_boards()
  catalog.add(commit_of(theirs, "bob"))
  proposal = Proposal { board, opened_at: 2, commit: commit_of(mine) }
  found = explain(catalog, proposal, 3)
  expect is_stale(catalog, proposal) == not found.is_empty()
  expect found.all(conflict => conflict.commits == [3])
  found.map(conflict => conflict.path.join(">"))
}

fn edits_of(names: [Text]) -> List<(Text, PartsList)> {
  names.map(name => (name, holding("fet", 1)))
}

test "each changed list is shown with its path, even if the engineer changed nothing" {
  expect paths("atlas", [], edits_of(["vrm", "audio"])) == ["atlas>audio", "atlas>power>vrm"]
}

test "a change behind a pin, beside the board or above it is no conflict" {
  expect paths("legacy", edits_of(["legacy"]), edits_of(["vrm", "power"])) == []
  expect paths("borealis", edits_of(["vrm"]), edits_of(["audio", "atlas"])) == []
}

test "a list that was reviewed counts, even if either side has since let go of it" {
  expect paths("atlas", [("atlas", pinning("power", 1))], edits_of(["vrm"])) == ["atlas>power>vrm"]
  expect paths("atlas", [], edits_of(["power", "vrm"])) == ["atlas>power", "atlas>power>vrm"]
}

test "a list counts once the engineer follows it" {
  expect paths("legacy", [("legacy", following(["power"]))], edits_of(["vrm"]))
    == ["legacy>power>vrm"]
}

test "an edited list counts, even if the board doesn't follow it" {
  expect paths("legacy", edits_of(["vrm"]), edits_of(["vrm"])) == ["vrm"]
}

test "a path doesn't join a link that the engineer removed to one that they added" {
  mine: List<(Text, PartsList)> = [("atlas", following([])), ("power", following(["legacy"]))]
  expect paths("atlas", mine, edits_of(["legacy"])) == ["power>legacy"]
}

test "a path doesn't join a link that the engineer added to one that they removed" {
  mine: List<(Text, PartsList)> = [("audio", following(["power"])), ("power", following([]))]
  expect paths("audio", mine, edits_of(["vrm"])) == ["power>vrm"]
}

test "the shorter of the paths before and after the edits is shown" {
  expect paths("atlas", [("atlas", following(["vrm"]))], edits_of(["vrm"])) == ["atlas>vrm"]
  mine: List<(Text, PartsList)> = [("atlas", following(["borealis"]))]
  expect paths("atlas", mine, edits_of(["vrm"])) == ["atlas>power>vrm"]
}

test "a path that the board doesn't lead to starts at the nearest edited list" {
  mine: List<(Text, PartsList)> = [("atlas", following(["power"])), ("power", following(["vrm"]))]
  expect paths("legacy", mine, edits_of(["vrm"])) == ["power>vrm"]
}

test "two engineers can't create the same name" {
  expect paths("comet", edits_of(["comet"]), edits_of(["comet"])) == ["comet"]
}

test "a refusal at an earlier moment leaves out the commits after it" {
  var catalog = three_boards()
  catalog.add(commit_of(edits_of(["vrm"])))
  catalog.add(commit_of([("audio", holding("codec", 2)), ("vrm", holding("cap", 6))]))
  proposal = Proposal { board: "atlas", opened_at: 2, commit: commit_of([]) }
  expect explain(catalog, proposal, 2) == []
  expect explain(catalog, proposal, 3)
    == [Conflict { path: ["atlas", "power", "vrm"], commits: [3] }]
  expect explain(catalog, proposal, 4).map(conflict => conflict.commits) == [[4], [3, 4]]
}
