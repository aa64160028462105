// Short ways for tests to write parts lists and commits.
import ./catalog { Catalog }
import ./parts { Commit, Link, PartsList, Quantity, Stamp }

pub fn holding(part: Str, quantity: Quantity) -> PartsList {
  var list = PartsList {}
  list.parts[part] = quantity
  list
}

pub fn commit_of(lists: [(Text, PartsList)], engineer: Str = "ann") -> Commit {
  Commit { engineer, lists: Map.of_pairs(lists) }
}

pub fn following(children: [Text], quantity: Quantity = 1) -> PartsList {
  PartsList { links: Map.of(children, child => (child, Link { quantity })) }
}

pub fn pinning(child: Str, revision: Stamp) -> PartsList {
  var list = PartsList {}
  list.links[child] = Link { quantity: 1, pin: revision }
  list
}

// Two commits. Three boards share a power section, which legacy has pinned.
pub fn three_boards() -> Catalog {
  var catalog = Catalog()
  catalog.add(commit_of([("power", following(["vrm"], 2)), ("vrm", holding("cap", 4))]))
  catalog.add(commit_of([
    ("atlas", following(["power", "audio"])),
    ("audio", holding("codec", 1)),
    ("borealis", following(["power"], 3)),
    ("legacy", pinning("power", 1)),
  ]))
  catalog
}
