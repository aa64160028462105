// Decides whether the assembly that an engineer reviewed has shifted, and if so, shows where.
import ./catalog { Catalog }
import ./parts { Proposal, Stamp }

// A list that others have edited. `path` leads down to it through unpinned links.
pub data Conflict { path: List<Text>, commits: List<Stamp> }

// Each stamp covers a whole assembly, so this doesn't walk down from the board. The board's own
// stamp covers all that it followed when it was opened. The others cover what the engineer has
// brought in since, by creating, linking or unpinning a list.
pub fn is_stale(catalog: Catalog, proposal: Proposal) -> Bool {
  since = proposal.opened_at
  catalog.revisions.stamp(proposal.board) > since or proposal.commit.lists.any((name, list) => {
    catalog.revisions.stamp(name) > since
      or list.followed().any(child => catalog.revisions.stamp(child) > since)
  })
}

// Every list that makes the proposal stale, nearest first, each with a shortest path. A path starts
// at the board, unless the engineer edited a list and then cut it off from the board.
pub fn explain(catalog: Catalog, proposal: Proposal) -> List<Conflict> {
  var parents = Map<Text, Text?>()
  search(catalog, proposal, proposal.board, edit parents)
  for name, _ in proposal.commit.lists { search(catalog, proposal, name, edit parents) }

  parents.filter_map((name, _) => {
    commits = catalog.versions.edits_after(name, proposal.opened_at)
    if commits.is_empty() { none } else { Conflict { path: path_to(name, parents), commits } }
  })
}

// Searches breadth first from `top`, and notes the parent through which each list was first found.
fn search(catalog: Catalog, proposal: Proposal, top: Str, edit parents: Map<Text, Text?>) {
  if parents.has(top) { return }

  parents[top] = none
  var waiting = Deque<Text>()
  waiting.push_back(top)
  while waiting.pop_front() is some(name) {
    for child in reviewed_children(catalog, proposal, name) {
      if parents.has(child) { continue }
      parents[child] = name
      waiting.push_back(child)
    }
  }
}

// What a list followed when the board was opened, and what the engineer would have it follow.
fn reviewed_children(catalog: Catalog, proposal: Proposal, name: Str) -> List<Text> {
  opened = catalog.versions.at(name, proposal.opened_at)?.followed() else []
  proposed = proposal.commit.lists.get(name)?.followed() else []
  opened + proposed
}

fn path_to(name: Str, parents: Map<Text, Text?>) -> List<Text> {
  var path: List<Text> = [name]
  while parents[path[path.size - 1]] is some(parent) { path.push(parent) }
  path.reversed()
}
