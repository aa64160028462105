import ../replacement { ReplaceError }
import ../samples { commit_of, following, holding, three_boards }

// Opens the board and makes my edits. Then a colleague commits theirs, and the session is updated.
fn update(board: Str, mine: [(Text, Edit)], theirs: [(Text, PartsList)]) -> Session? {
  var catalog = three_boards()
  var session = Session.open(catalog, board)
  for (list, change) in mine { session.apply(catalog, list, change) }
  catalog.add(commit_of(theirs, "bob"))
  session.update(catalog, 3).moved
}

test "an update keeps my edits and my new lists, and takes every other entry" {
  mine: List<(Text, Edit)> = [
    ("vrm", :set_part("fet", 2)),
    ("atlas", :pin("power", none)),
    ("atlas", :add_subassembly("fan", 1)),
  ]
  theirs: List<(Text, PartsList)> = [("vrm", holding("cap", 6)), ("atlas", following(["power"]))]
  session = update("atlas", mine, theirs) else panic("nothing clashes")
  expect session.opened_at == 3 and session.drafts["fan"] == PartsList {}
  expect session.drafts["vrm"].parts == Map.of_pairs([("cap", 6), ("fet", 2)])
  expect session.drafts["atlas"].links
    == Map.of_pairs([("power", Link { quantity: 1, pin: 1 }), ("fan", Link { quantity: 1 })])
}

test "an edit that I undid doesn't undo anyone else's" {
  mine: List<(Text, Edit)> = [("vrm", :remove_part("cap")), ("vrm", :set_part("cap", 4))]
  expect update("vrm", mine, [("vrm", holding("cap", 6))])?.drafts.get("vrm") == holding("cap", 6)
}

test "a link's quantity and pin are one value" {
  theirs: List<(Text, PartsList)> = [("power", following(["vrm"], 3))]
  expect update("power", [("power", :pin("vrm", none))], theirs) is none
}

test "a new list clashes with one of its name, even if they're alike" {
  expect update("vrm", [("vrm", :add_subassembly("fan", 1))], [("fan", PartsList {})]) is none
}

test "after an update, lists stay editable, and so is all that they now follow" {
  mine: List<(Text, Edit)> = [("borealis", :remove_link("power"))]
  theirs: List<(Text, PartsList)> = [("power", following(["audio"]))]
  expect update("borealis", mine, theirs)?.editable.keys().sorted()
    == ["audio", "borealis", "power", "vrm"]
}

// Parts that a replacement has tied together.

type PartName = a | b | c | d
type Count = Int where 0 <= it <= 2

fn list_of(counts: [Int]) -> PartsList {
  var list = PartsList {}
  for part in PartName.all {
    if Quantity.of(counts[Int(part)]) is some(quantity) { list.parts[part.name] = quantity }
  }

  list
}

fn pieces(list: PartsList) -> Int { list.parts.values().sum() }

test "an update never doubles or loses the pieces that my replacements moved" (
  counts: [Count; 4],
  mine: [(PartName, PartName); 3],
  their_old: PartName,
  their_new: PartName,
  added: Count,
) {
  var catalog = Catalog()
  var quantities = counts.map(count => Int(count))
  opened = list_of(quantities)
  catalog.add(commit_of([("vrm", opened)]))
  var session = Session.open(catalog, "vrm")
  for (old_part, new_part) in mine {
    _ = session.replace(catalog, old_part.name, new_part.name) catch ReplaceError(_) { [] }
  }

  // They replace a part too, or add some of one, or both.
  moved = replace(edit quantities[Int(their_old)], 0)
  quantities[Int(their_new)] += moved + added
  theirs = list_of(quantities)
  catalog.add(commit_of([("vrm", theirs)], "bob"))
  updated = session.update(catalog, 2).moved else return
  expect pieces(updated.drafts.get("vrm") else theirs) == pieces(opened) + added
}

// In vrm, I replace a with b and c with d, and make these replacements too. Then a colleague adds
// a piece of d there, while I put c and d back as they were.
fn clashes_after(more: [(Text, Text)]) -> Bool {
  var catalog = Catalog()
  catalog.add(commit_of([("vrm", list_of([1, 0, 1, 0]))]))
  var session = Session.open(catalog, "vrm")
  _ = session.replace(catalog, "a", "b")
  _ = session.replace(catalog, "c", "d")
  for (old_part, new_part) in more { _ = session.replace(catalog, old_part, new_part) }
  session.apply(catalog, "vrm", :set_part("c", 1))
  session.apply(catalog, "vrm", :remove_part("d"))
  catalog.add(commit_of([("vrm", list_of([1, 0, 1, 1]))], "bob"))
  session.update(catalog, 2).moved is none
}

test "two replacements are separate entries, until a third joins them" {
  expect not clashes_after([]) and not clashes_after([("b", "e")])
  expect clashes_after([("b", "d")])
}

test "a replacement only ties its parts in the lists that it changed" {
  var catalog = three_boards()
  var session = Session.open(catalog, "atlas")
  _ = session.replace(catalog, "cap", "mlcc")
  session.apply(catalog, "audio", :set_part("mlcc", 1))
  var audio = holding("codec", 1)
  audio.parts["cap"] = 2
  catalog.add(commit_of([("audio", audio)], "bob"))
  expect session.update(catalog, 3).moved is not none
}

test "parts stay tied after an update, and edits by hand tie nothing" {
  var catalog = three_boards()
  var session = Session.open(catalog, "vrm")
  is_replaced = each(true, false)
  if is_replaced {
    _ = session.replace(catalog, "cap", "mlcc")
  } else {
    session.apply(catalog, "vrm", :remove_part("cap"))
    session.apply(catalog, "vrm", :set_part("mlcc", 4))
  }

  session = session.update(catalog, 2).moved else panic("nothing has changed")
  catalog.add(commit_of([("vrm", holding("film", 4))], "bob"))
  expect (session.update(catalog, 3).moved is none) == is_replaced
}
