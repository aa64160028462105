import ../replacement { ReplaceError }
import ../samples { commit_of, holding, three_boards }

test "a replacement leaves alone a list that's been unlinked, though it's editable" {
  catalog = three_boards()
  var session = Session.open(catalog, "atlas")
  session.apply(catalog, "atlas", :remove_link("power"))
  expect session.replace(catalog, "cap", "mlcc") fails ReplaceError.absent("atlas", "cap")

  session.apply(catalog, "audio", :set_part("cap", 2))
  expect session.replace(catalog, "cap", "mlcc") == [Swap { list: "audio", moved: 2, sum: 2 }]
  expect not session.drafts.has("vrm")
}

test "a cycle doesn't stop a replacement" {
  catalog = three_boards()
  var session = Session.open(catalog, "atlas")
  session.apply(catalog, "vrm", :set_link("atlas", Link { quantity: 1 }))
  expect session.replace(catalog, "cap", "mlcc") == [Swap { list: "vrm", moved: 4, sum: 4 }]
}

test "a pin stops a replacement, even if the list that it froze has since dropped the part" {
  var catalog = three_boards()
  catalog.add(commit_of([("vrm", holding("mlcc", 4))]))
  var session = Session.open(catalog, "legacy")
  session.apply(catalog, "legacy", :set_part("cap", 1))
  expect session.replace(catalog, "cap", "mlcc") fails ReplaceError.frozen("cap", _, _)
  expect session.drafts["legacy"].parts == holding("cap", 1).parts
}

test "a sum that's too large changes no list, and is reported ahead of a pin" {
  catalog = three_boards()
  var session = Session.open(catalog, "atlas")
  session.apply(catalog, "atlas", :set_link("legacy", Link { quantity: 1 }))
  session.apply(catalog, "audio", :set_part("cap", 1))
  session.apply(catalog, "vrm", :set_part("mlcc", Int.max_value() - 3))
  before = session.drafts
  expect session.replace(catalog, "cap", "mlcc") fails ReplaceError.too_many("vrm", "mlcc")
  expect session.drafts == before
}
