// Short ways for tests to write parts lists and commits.
import ./parts { Commit, Link, PartsList, Quantity, Stamp }

pub fn holding(part: Str, quantity: Quantity) -> PartsList {
  var list = PartsList {}
  list.parts[part] = quantity
  list
}

pub fn commit_of(lists: [(Text, PartsList)], engineer: Str = "ann") -> Commit {
  Commit { engineer, lists: Map.of_pairs(lists) }
}
