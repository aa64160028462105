// Shortest paths down through unpinned links, as one engineer saw them.
import ./proposal { Proposal }
import ./versions { Versions }

// The lists as they were when the board was opened, or with the engineer's edits. A path keeps to
// one side, since links from both could join into a path that never existed.
pub type Side = opened | drafted

pub data View { versions: read Versions, proposal: read Proposal, side: Side }

// How a list was first found. A top has no parent.
data Visit { parent: Text?, depth: Size }

// All that `tops` lead to, each at its least depth.
pub type Trails { pub readonly view: View, pub readonly tops: [Text], visits: Map<Text, Visit> }
  claim is_tree(@visits, @view, @tops)
  claim every name, _ in @visits { has_children(@visits, @view, name) }
  // No path is too long for a List.
  claim every _, visit in @visits { visit.depth < @visits.size }

pub spec fn View.follows(self, parent: Str, child: Str) -> Bool {
  if @side is :drafted and @proposal.commit.lists.get(parent) is some(draft) {
    draft.follows(child)
  } else {
    @versions.follows(parent, child, @proposal.opened_at)
  }
}

// Whether each list follows the next, down to the one that's named.
pub spec fn View.has_path(self, path: [Text], name: Str) -> Bool {
  path.last() == name and every i in 1..path.size { @follows(path[i - 1], path[i]) }
}

// Whether this list is the board, or a path leads from the board to it.
pub spec fn View.reaches(self, name: Str) -> Bool {
  any path: List<Text> { path.first() == @proposal.board and @has_path(path, name) }
}

// Whether the tops are at depth 0, and each other list is one below a parent that follows it.
spec fn is_tree(visits: Map<Text, Visit>, view: View, tops: [Text]) -> Bool {
  (every top in tops { visits.get(top) is some(visit) and visit.depth == 0 })
    and every name, visit in visits {
      if visit.parent is some(parent) {
        visits.get(parent) is some(above)
          and visit.depth == above.depth + 1
          and view.follows(parent, name)
      } else {
        visit.depth == 0 and tops.has(name)
      }
    }
}

// Whether all that a list follows has been found, at most one level below it.
spec fn has_children(visits: Map<Text, Visit>, view: View, parent: Str) -> Bool {
  visits.get(parent) is some(above) and every child: Text {
    if view.follows(parent, child) {
      visits.get(child) is some(visit) and visit.depth <= above.depth + 1
    }
  }
}

// Searches breadth first from `tops`.
pub fn Trails.search(view: View, tops: [Text]) -> Trails {
  claim identical(result.view, view) and result.tops == tops

  var visits = Map.of(tops, top => (top, Visit { parent: none, depth: 0 }))
  var level = copy tops, depth: Size = 0
  while not level.is_empty() {
    invariant is_tree(visits, view, tops)
    invariant every _, visit in visits { visit.depth < visits.size }
    invariant every name in level { visits.get(name)?.depth == depth }
    invariant every name, visit in visits {
      visit.depth <= depth and (level.has(name) or has_children(visits, view, name))
    }

    depth += 1
    var next_level = List<Text>()
    for done, parent in level {
      invariant is_tree(visits, view, tops)
      invariant every name in level { visits.get(name)?.depth == depth - 1 }
      invariant every name in next_level { visits.get(name)?.depth == depth }
      invariant every _, visit in visits { visit.depth <= depth and visit.depth < visits.size }
      invariant every name, _ in visits {
        level[done..].has(name) or next_level.has(name) or has_children(visits, view, name)
      }

      add_new(edit visits, edit next_level, view.followed(parent), Visit { parent, depth })
    }

    level = next_level
  }

  Trails { view, tops, visits }
}

fn add_new(edit visits: Map<Text, Visit>, edit level: List<Text>, names: [Text], visit: Visit) {
  claim visits.size > (old visits).size or identical(visits, old visits)
  claim every name: Text {
    if names.has(name) and not (old visits).has(name) {
      visits.get(name) == visit and level.has(name)
    } else {
      visits.get(name) == (old visits).get(name) and level.has(name) == (old level).has(name)
    }
  }

  for name in names {
    if visits.has(name) { continue }
    visits[name] = visit
    level.push(name)
  }
}

pub fn Trails.has(self, name: Str) -> Bool { @visits.has(name) }

pub fn Trails.names(self) -> List<Text> { @visits.keys() }

// The number of lists in a shortest path to this one.
pub spec fn Trails.distance(self, name: Str) -> Int { (@visits.get(name)?.depth else 0) + 1 }

// From a top down to this list.
pub fn Trails.path_to(self, name: Str) -> List<Text> {
  require @has(name)
  claim @view.has_path(result, name) and @tops.has(result[0]) and result.size == @distance(name)

  var upward: List<Text> = [name]
  while @visits[upward[upward.size - 1]].parent is some(parent) {
    invariant upward.size + @distance(upward[upward.size - 1]) == @distance(name) + 1
    invariant every i in 1..upward.size { @view.follows(upward[i], upward[i - 1]) }

    upward.push(parent)
  }

  upward.reversed()
}

pub proof fn Trails.is_closed(self) {
  claim every top in @tops { @has(top) }
  claim every parent: Text {
    every child: Text {
      if @has(parent) and @view.follows(parent, child) { @has(child) }
    }
  }
}

pub spec fn Trails.group(self) -> SpecSet<Text> { SpecSet.of(@visits.keys()) }

pub proof fn Trails.holds_path(self, path: [Text], name: Text) {
  require @view.has_path(path, name) and @has(path[0])
  claim @has(name)

  if path.size > 1 { @holds_path(path[..path.size - 1], path[path.size - 2]) }
}

// The search finds the end of every path from a top, and no path is shorter than the one it gives.
pub proof fn Trails.covers(self, path: [Text], name: Text) {
  require @view.has_path(path, name) and @tops.has(path[0])
  claim @has(name) and @distance(name) <= path.size

  if path.size > 1 { @covers(path[..path.size - 1], path[path.size - 2]) }
}

// A search from the board finds just the lists that the board reaches.
pub proof fn Trails.has_what_is_reached(self, name: Text) {
  require @tops == [@view.proposal.board]
  claim @has(name) == @view.reaches(name)

  prove every path: List<Text> {
    if path.first() == @tops[0] and @view.has_path(path, name) { @has(name) }
  } by {
    @covers(path, name)  // The search misses no path.
  }

  if @has(name) { @has_path_to(name) }
}

proof fn Trails.has_path_to(self, name: Text) {
  require @has(name)
  claim any path: List<Text> { @leads_to(path, name) }
  decreases @distance(name)

  if @visits[name].parent is some(parent) {
    @has_path_to(parent)
    prove every path: List<Text> {
      if @leads_to(path, parent) { @leads_to(path + [name], name) }
    }
  } else {
    prove @leads_to([name], name)
  }
}

spec fn Trails.leads_to(self, path: [Text], name: Str) -> Bool {
  @view.has_path(path, name) and @tops.has(path[0]) and path.size == @distance(name)
}

// Most commits only change parts or quantities, and then one search serves for both sides.
pub fn View.is_relinked(self) -> Bool {
  claim result or every parent: Text {
    every child: Text {
      @follows(parent, child) == @versions.follows(parent, child, @proposal.opened_at)
    }
  }

  opened = View { ..self, side: :opened }
  @proposal.commit.lists.any((name, _) => @followed(name) != opened.followed(name))
}

fn View.followed(self, name: Str) -> List<Text> {
  claim every child: Text { result.has(child) == @follows(name, child) }

  if @side is :drafted and @proposal.commit.lists.get(name) is some(draft) {
    return draft.followed()
  }

  @versions.at(name, @proposal.opened_at)?.followed() else []
}
