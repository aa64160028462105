// What every commit has to satisfy, whether it's new or replayed, so that each revision has an
// expansion.
import ./catalog { Catalog }
import ./cycles
import ./parts { Commit }

pub type Flaw =
  | no_list(Text)
  | no_revision(name: Text, revision: Int)
  | cycle(List<Text>)  // Each list follows the next, and the last follows the first.

pub fn check(catalog: Catalog, commit: Commit) {
  claim if succeeds { catalog.admits(commit) }

  // Only a commit that has a loose link is said to have one. That a cycle is real is only tested.
  claim if catalog.has_targets(commit) { succeeds or fails :cycle(_) }

  // One that has no new unpinned link is never said to have a cycle.
  claim if catalog.has_targets(commit) and not has_new_link(catalog, commit) { succeeds }

  check_targets(catalog, commit)
  if starts_following(catalog, commit) and find_cycle(catalog, commit) is some(names) {
    fail Flaw.cycle(names)
  }
}

spec fn has_new_link(catalog: Catalog, commit: Commit) -> Bool {
  any name, list in commit.lists {
    any child: Text {
      list.follows(child) and not catalog.followers.has(name, child)
    }
  }
}

fn check_targets(catalog: Catalog, commit: Commit) {
  claim succeeds == catalog.has_targets(commit)

  for _, list in commit.lists {
    for child, link in list.links {
      if link.pin is some(revision) {
        if not catalog.revisions.has(child, revision) { fail Flaw.no_revision(child, revision) }
      } else if not commit.lists.has(child) and catalog.versions.latest(child) is none {
        fail Flaw.no_list(child)
      }
    }
  }
}

// Only a new unpinned link can close a cycle, since a pin always leads to an earlier commit.
fn starts_following(catalog: Catalog, commit: Commit) -> Bool {
  claim result or every parent: Text {
    every child: Text {
      if catalog.versions.would_follow(commit, parent, child) {
        catalog.followers.has(parent, child)
      }
    }
  }

  claim every walk: List<Text> { result or not catalog.versions.would_be_cycle(commit, walk) } by {
    prove not catalog.versions.is_cycle(walk, catalog.versions.last_commit())
  }

  commit.lists.any((name, list) => {
    before = catalog.versions.latest(name) else return not list.followed().is_empty()
    list.followed().any(child => not before.follows(child))
  })
}

// A new cycle passes through an edited list, so all of it lies at or above the edited lists.
fn find_cycle(catalog: Catalog, commit: Commit) -> List<Text>? {
  claim result is not none
    or every walk: List<Text> { not catalog.versions.would_be_cycle(commit, walk) }

  above = catalog.followers.at_or_above(commit.lists.keys())
  links = links_into(catalog, commit, above)
  prove every walk: List<Text> {
    if catalog.versions.would_be_cycle(commit, walk) { cycles.is_walk(links, walk) }
  } by {
    cycle_is_above(catalog, commit, above, walk)
  }

  cycles.find(above, links)
}

// The unpinned links that would lead to these lists after the commit, as (parent, child).
fn links_into(catalog: Catalog, commit: Commit, children: Set<Text>) -> List<(Text, Text)> {
  claim every parent: Text {
    every child in children {
      if catalog.versions.would_follow(commit, parent, child) { result.has((parent, child)) }
    }
  }

  var links = List<(Text, Text)>()
  for child in children {
    invariant every parent: Text {
      every name in children {
        if not _rest.has(name) and catalog.followers.has(parent, name) {
          commit.lists.has(parent) or links.has((parent, name))
        }
      }
    }

    spec before = links
    parents = catalog.followers.of(child)
    for done, parent in parents {
      invariant every link in before { links.has(link) }
      invariant every name in parents[..done] { commit.lists.has(name) or links.has((name, child)) }

      if not commit.lists.has(parent) { links.push((parent, child)) }
    }
  }

  for parent, list in commit.lists {
    invariant every name: Text {
      every child in children {
        if not _rest.has(name) and catalog.versions.would_follow(commit, name, child) {
          links.has((name, child))
        }
      }
    }

    spec before = links
    followed = list.followed()
    for done, child in followed {
      invariant every link in before { links.has(link) }
      invariant every name in followed[..done] {
        not children.has(name) or links.has((parent, name))
      }

      if children.has(child) { links.push((parent, child)) }
    }
  }

  links
}

// The catalog has no cycle, so a new one has an edited list, and the rest of it is above that.
proof fn cycle_is_above(catalog: Catalog, commit: Commit, above: Set<Text>, walk: [Text]) {
  require catalog.versions.would_be_cycle(commit, walk) and walk.size <= Size.max_items()
  require every name, _ in commit.lists { above.has(name) }
  require every parent: Text {
    every child in above {
      if catalog.followers.has(parent, child) { above.has(parent) }
    }
  }

  claim every name in walk { above.has(name) }

  unfold catalog.versions.has_no_cycles()
  prove not catalog.versions.is_cycle(walk, catalog.versions.last_commit())
  prove every i in 1..walk.size {
    if above.has(walk[i]) { above.has(walk[i - 1]) }
  }

  prove every i in 0..walk.size {
    if above.has(walk[i]) { above.has(walk[0]) }
  } by {
    spreads_back(above, walk, 0, i)
  }

  prove above.has(walk[walk.size - 1])
  prove every i in 0..walk.size { above.has(walk[i]) } by {
    spreads_back(above, walk, i, walk.size - 1)
  }
}

proof fn spreads_back(group: Set<Text>, walk: [Text], from: Int, to: Int) {
  require every i in 1..walk.size {
    if group.has(walk[i]) { group.has(walk[i - 1]) }
  }

  require 0 <= from <= to < walk.size
  claim if group.has(walk[to]) { group.has(walk[from]) }

  if from < to { spreads_back(group, walk, from, to - 1) }
}
