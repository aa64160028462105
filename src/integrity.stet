// What a commit has to satisfy for every revision to have an expansion.
import graph
import ./catalog { Catalog }
import ./parts { Commit }

pub type Flaw =
  | no_list(Text)
  | no_revision(name: Text, revision: Int)
  | cycle(List<Text>)  // Each list follows the next, and the last follows the first.

pub fn check(catalog: Catalog, commit: Commit) {
  for _, list in commit.lists {
    for child, link in list.links {
      if link.pin is some(revision) {
        if not catalog.revisions.has(child, revision) { fail Flaw.no_revision(child, revision) }
      } else if not commit.lists.has(child) and catalog.versions.latest(child) is none {
        fail Flaw.no_list(child)
      }
    }
  }

  if starts_following(catalog, commit) and find_cycle(catalog, commit) is some(names) {
    fail Flaw.cycle(names)
  }
}

// Only a new unpinned link can close a cycle, since a pin always leads to an earlier commit.
fn starts_following(catalog: Catalog, commit: Commit) -> Bool {
  commit.lists.any((name, list) => {
    before = catalog.versions.latest(name) else return not list.followed().is_empty()
    list.followed().any(child => not before.follows(child))
  })
}

// A new cycle passes through an edited list, so all of it lies at or above the edited lists.
fn find_cycle(catalog: Catalog, commit: Commit) -> List<Text>? {
  above = catalog.followers.at_or_above(commit.lists.keys())
  var links = List<(Text, Text)>()
  for child in above {
    for parent in catalog.followers.of(child) {
      if not commit.lists.has(parent) { links.push((parent, child)) }
    }
  }

  for parent, list in commit.lists {
    for child in list.followed() {
      if above.has(child) { links.push((parent, child)) }
    }
  }

  :cycle(names) = graph.dependency_order(above.keys(), links) else return none
  names
}
