// The unpinned links, indexed from below, so that a change can be followed upward without looking
// at any assembly that it leaves alone.
import graph
import ./parts { PartsList }

pub type Followers { by_child: Map<Text, Set<Text>> }

pub spec fn Followers.has(self, parent: Str, child: Str) -> Bool {
  @by_child.get(child) is some(parents) and parents.has(parent)
}

// Whether no unpinned link leads out of this group of lists.
pub spec fn Followers.is_closed(self, group: SpecSet<Text>) -> Bool {
  every parent: Text {
    every child: Text {
      if group.has(parent) and @has(parent, child) { group.has(child) }
    }
  }
}

pub fn Followers.new() -> Followers { Followers { by_child: Map() } }

// The lists that have an unpinned link to `child`.
pub fn Followers.of(self, child: Str) -> List<Text> {
  claim every parent: Text { result.has(parent) == @has(parent, child) }

  parents = @by_child.get(child) else return []
  parents.keys()
}

// These lists, and every list that reaches one of them through unpinned links.
pub fn Followers.at_or_above(self, names: [Text]) -> Set<Text> {
  claim every name in names { result.has(name) }
  claim every parent: Text {
    every child: Text {
      if @has(parent, child) and result.has(child) { result.has(parent) }
    }
  }

  claim every name in result {
    names.has(name) or any child: Text { @has(name, child) }
  }

  claim every group: SpecSet<Text> {
    if @is_closed(group) and every name in names { not group.has(name) } {
      every name in result { not group.has(name) }
    }
  }

  graph.reachable(names, name => @of(name))
}

// Records that `parent` has gone from one set of links to another.
pub fn Followers.relink(edit self, parent: Str, before: PartsList, after: PartsList) {
  proved require every child: Text { @has(parent, child) == before.follows(child) }
  claim every other: Text {
    every child: Text {
      @has(other, child)
        == if other == parent { after.follows(child) } else { (old self).has(other, child) }
    }
  }

  for child, _ in before.links {
    invariant every other: Text {
      every name: Text {
        @has(other, name)
          == ((old self).has(other, name)
            and (other != parent or _rest.has(name) or after.follows(name)))
      }
    }

    if not after.follows(child) { @remove(parent, child) }
  }

  for child, _ in after.links {
    invariant every other: Text {
      every name: Text {
        @has(other, name)
          == if other == parent {
            after.follows(name) and (before.follows(name) or not _rest.has(name))
          } else {
            (old self).has(other, name)
          }
      }
    }

    if after.follows(child) { @add(parent, child) }
  }
}

fn Followers.add(edit self, parent: Str, child: Str) {
  @by_child.get_or_insert(child, Set()).add(parent)
}

fn Followers.remove(edit self, parent: Str, child: Str) {
  if edit @by_child.get(child) is some(parents) { parents.swap_remove(parent) }
}
