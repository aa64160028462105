// The unpinned links, indexed from below, so that a change can be followed upward without looking
// at any assembly that it leaves alone.
import graph
import ./parts { PartsList }

pub type Followers { by_child: Map<Text, Set<Text>> }

pub fn Followers.new() -> Followers { Followers { by_child: Map() } }

// The lists that have an unpinned link to `child`.
pub fn Followers.of(self, child: Str) -> List<Text> {
  parents = @by_child.get(child) else return []
  parents.keys()
}

// These lists, and every list that reaches one of them through unpinned links.
pub fn Followers.at_or_above(self, names: [Text]) -> Set<Text> {
  graph.reachable(names, name => @of(name))
}

// Records that `parent` has gone from one set of links to another.
pub fn Followers.relink(edit self, parent: Str, before: PartsList, after: PartsList) {
  for child, _ in before.links {
    if not after.follows(child) { @remove(parent, child) }
  }

  for child, _ in after.links {
    if after.follows(child) { @add(parent, child) }
  }
}

fn Followers.add(edit self, parent: Str, child: Str) {
  @by_child.get_or_insert(child, Set()).add(parent)
}

fn Followers.remove(edit self, parent: Str, child: Str) {
  if edit @by_child.get(child) is some(parents) { parents.swap_remove(parent) }
}
