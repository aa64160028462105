// Decides whether the assembly that an engineer reviewed has shifted, and if so, shows where.
import ./catalog { Catalog }
import ./parts { Proposal, Stamp }
import ./trails { Side, Trails }
import ./versions { Versions }

// A list that others have edited. `path` leads down to it through unpinned links.
pub data Conflict { path: List<Text>, commits: List<Stamp> }

// Each stamp covers a whole assembly, so this doesn't walk down from the board. The board's own
// stamp covers all that it followed when it was opened. The others cover what the engineer has
// brought in since, by creating, linking or unpinning a list.
pub fn is_stale(catalog: Catalog, proposal: Proposal) -> Bool {
  since = proposal.opened_at
  catalog.revisions.stamp(proposal.board) > since or proposal.commit.lists.any((name, list) => {
    catalog.revisions.stamp(name) > since
      or list.followed().any(child => catalog.revisions.stamp(child) > since)
  })
}

// Every list that makes the proposal stale, each with a shortest path. A path starts at the board,
// or if there's no such path, at a list that the engineer edited. The board's come first, and then
// the nearest.
pub fn explain(catalog: Catalog, proposal: Proposal) -> List<Conflict> {
  var best = Map<Text, Conflict>()
  search_side(catalog.versions, proposal, :opened, edit best)
  if trails.sides_differ(catalog.versions, proposal) {
    search_side(catalog.versions, proposal, :drafted, edit best)
  }

  best.values().sorted_by(conflict => rank(conflict.path, proposal.board))
}

fn search_side(versions: Versions, proposal: Proposal, side: Side, edit best: Map<Text, Conflict>) {
  beneath = Trails.search(versions, proposal, side, [proposal.board])
  cut_off = proposal.commit.lists.keys().filter(name => not beneath.has(name))
  note_changes(versions, proposal, beneath, edit best)
  note_changes(versions, proposal, Trails.search(versions, proposal, side, cut_off), edit best)
}

// Keeps the best path so far to each changed list.
fn note_changes(
  versions: Versions,
  proposal: Proposal,
  found: Trails,
  edit best: Map<Text, Conflict>,
) {
  for name in found.names() {
    commits = versions.edits_after(name, proposal.opened_at)
    if commits.is_empty() { continue }

    path = found.path_to(name)
    is_beaten = best.get(name) is some(other)
      and rank(other.path, proposal.board) <= rank(path, proposal.board)
    if not is_beaten { best[name] = Conflict { path, commits } }
  }
}

// Lower is better.
fn rank(path: [Text], board: Str) -> (Bool, Int) { (path.first() != board, path.size) }
