import ../samples { commit_of, following, holding, three_boards }

// The lists that these edits would commit.
fn changes(board: Str, edits: [(Text, Edit)]) -> Map<Text, PartsList> {
  catalog = three_boards()
  var session = Session.open(catalog, board)
  for (list, change) in edits { session.apply(catalog, list, change) }
  session.into_proposal(catalog, "ann").commit.lists
}

test "any list beneath the board can be edited, and no other" {
  expect changes("atlas", [("vrm", :set_part("cap", 6))])
    == commit_of([("vrm", holding("cap", 6))]).lists
  expect changes("borealis", [("audio", :set_part("cap", 6))]) fails EditError.not_beneath(_, _)
  expect changes("missing", []) fails Flaw.no_list("missing")
}

test "a list beneath a pin has to be unpinned first" {
  expect changes("legacy", [("vrm", :set_part("cap", 6))]) fails EditError.not_beneath(_, _)
  expect changes("legacy", [("legacy", :unpin("power")), ("vrm", :set_part("cap", 6))])
    == commit_of([("legacy", following(["power"])), ("vrm", holding("cap", 6))]).lists
}

test "a list that's been unlinked stays editable, and so is what it then follows" {
  edits: List<(Text, Edit)> = [
    ("atlas", :remove_link("audio")),
    ("audio", :set_link("legacy", Link { quantity: 1 })),
    ("legacy", :set_part("led", 1)),
  ]
  expect changes("atlas", edits).keys() == ["atlas", "audio", "legacy"]
}

test "edits that cancel out change nothing" {
  expect changes("atlas", [("vrm", :remove_part("cap")), ("vrm", :set_part("cap", 4))]).is_empty()
}

test "an edit of what isn't there is an error" {
  expect changes("atlas", [("vrm", :remove_part("fet"))]) fails EditError.no_part("vrm", "fet")
  change: Edit = each(:remove_link("vrm"), :pin("vrm", 1), :unpin("vrm"))
  expect changes("atlas", [("atlas", change)]) fails EditError.no_link("atlas", "vrm")
  expect changes("atlas", [("atlas", :pin("power", 2))]) fails Flaw.no_revision("power", 2)
}

test "a new list needs a free name, and has no revision to pin" {
  expect Session.create(three_boards(), "vrm") fails EditError.name_taken("vrm")
  add: (Text, Edit) = ("audio", :add_subassembly("amp", 2))
  expect changes("audio", [add, add]) fails EditError.name_taken("amp")
  expect changes("audio", [add, ("audio", :pin("amp", none))]) fails EditError.nothing_to_pin("amp")
}
