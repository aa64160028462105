// Decides whether the assembly that an engineer reviewed has shifted, and if so, shows where.
import ./catalog { Catalog }
import ./guarantees
import ./parts { Stamp }
import ./proposal { Proposal }
import ./trails { Side, Trails, View }
import ./versions { Versions }

// A list that others have edited. `path` leads down to it through unpinned links.
pub data Conflict { path: List<Text>, commits: List<Stamp> }

// Each stamp covers a whole assembly, so this doesn't walk down from the board. The board's own
// stamp covers all that it followed when it was opened. The others cover what the engineer has
// brought in since, by creating, linking or unpinning a list.
pub fn is_stale(catalog: Catalog, proposal: Proposal) -> Bool {
  since = proposal.opened_at
  catalog.revisions.stamp(proposal.board) > since or proposal.commit.lists.any((name, list) => {
    catalog.revisions.stamp(name) > since
      or list.followed().any(child => catalog.revisions.stamp(child) > since)
  })
}

// Whether the path is whole in this view, and leads from the board or an edited list to `name`,
// which someone else has edited since the board was opened, in a commit up to `until`.
pub spec fn leads_to_change(view: View, until: Stamp, path: [Text], name: Str) -> Bool {
  view.has_path(path, name)
    and (path[0] == view.proposal.board or view.proposal.commit.lists.has(path[0]))
    and view.versions.edited_as_of(name, until) > view.proposal.opened_at
}

// Whether the conflict shows a real path, on one side of the engineer's edits, to a real change.
pub spec fn Conflict.is_real(self, versions: Versions, proposal: Proposal, until: Stamp) -> Bool {
  @path.last() is some(name)
    and @commits.last() == versions.edited_as_of(name, until)
    and (every commit in @commits { proposal.opened_at < commit <= until })
    and any side: Side {
      leads_to_change(View { versions, proposal, side }, until, @path, name)
    }
}

// A path from the board beats one that isn't, and otherwise the shorter wins.
pub spec fn is_as_good(path: [Text], other: [Text], board: Str) -> Bool {
  if (path.first() == board) == (other.first() == board) {
    path.size <= other.size
  } else {
    path.first() == board
  }
}

// Every list that had made the proposal stale by commit `until`, each with a shortest path. A path
// starts at the board, or if there's no such path, at a list that the engineer edited. The board's
// come first, and then the nearest.
pub fn explain(catalog: Catalog, proposal: Proposal, until: Stamp) -> List<Conflict> {
  // A refusal always has a reason to show.
  claim if until == catalog.versions.last_commit() and is_stale(catalog, proposal) {
    not result.is_empty()
  }

  claim every conflict in result { conflict.is_real(catalog.versions, proposal, until) }

  // Whatever path leads to a change, that list is shown, with a path that's as good.
  claim every side: Side {
    every path: List<Text> {
      every name: Text {
        if leads_to_change(View { versions: catalog.versions, proposal, side }, until, path, name) {
          any conflict in result {
            conflict.path.last() == name and is_as_good(conflict.path, path, proposal.board)
          }
        }
      }
    }
  }

  opened = View { versions: catalog.versions, proposal, side: :opened }
  drafted = View { ..opened, side: :drafted }
  var best = Map<Text, Conflict>()
  before = search_side(opened, until, edit best)
  after = if drafted.is_relinked() { search_side(drafted, until, edit best) } else { before }

  // If nothing was found, the lists that were looked at are unedited, and only pins lead out of
  // them.
  proof if until == catalog.versions.last_commit() and best.is_empty() {
    catalog.versions.last_edit_is_as_of_now()
    guarantees.no_other_change_disturbs(catalog, proposal, before.union(after))
  }

  prove every side: Side {
    every path: List<Text> {
      every name: Text {
        if leads_to_change(View { ..opened, side }, until, path, name) {
          has_as_good(best, name, path, proposal.board)
        }
      }
    }
  } by {
    cases side
    prove leads_to_change(opened, until, path, name) or drafted.is_relinked()
  }

  in_order(best, proposal.board)
}

fn in_order(best: Map<Text, Conflict>, board: Str) -> List<Conflict> {
  claim every _, conflict in best { result.has(conflict) }
  claim every conflict in result {
    any _, other in best { other == conflict }
  }

  best.values().sorted_by(conflict => rank(conflict.path, board))
}

// Adds the changes that are found on one side. For proofs, it returns the lists that it looked at.
fn search_side(
  view: View,
  until: Stamp,
  edit best: Map<Text, Conflict>,
) -> ProofOnly<SpecSet<Text>> {
  proved require are_real(best, view.versions, view.proposal, until)
  claim are_real(best, view.versions, view.proposal, until)
  claim improves(best, old best, view.proposal.board)
  claim every path: List<Text> {
    every name: Text {
      if leads_to_change(view, until, path, name) {
        has_as_good(best, name, path, view.proposal.board)
      }
    }
  }

  // It looked at the board, at each edited list and at all that they follow, and missed no change.
  claim result.has(view.proposal.board)
    and every name, _ in view.proposal.commit.lists { result.has(name) }
  claim every parent: Text {
    every child: Text {
      if result.has(parent) and view.follows(parent, child) { result.has(child) }
    }
  }

  claim every name: Text {
    if result.has(name) and not best.has(name) {
      view.versions.edited_as_of(name, until) <= view.proposal.opened_at
    }
  }

  board: List<Text> = [view.proposal.board]
  beneath = Trails.search(view, board)
  cut_off = view.proposal.commit.lists.keys().filter(name => not beneath.has(name))
  elsewhere = Trails.search(view, cut_off)
  note_changes(beneath, until, edit best)
  note_changes(elsewhere, until, edit best)
  proof beneath.is_closed()
  proof elsewhere.is_closed()
  prove every path: List<Text> {
    every name: Text {
      if leads_to_change(view, until, path, name) {
        has_as_good(best, name, path, view.proposal.board)
      }
    }
  } by {
    if path[0] == view.proposal.board { beneath.covers(path, name) }
    if beneath.has(path[0]) { beneath.holds_path(path, name) } else { elsewhere.covers(path, name) }
  }

  proof_only(beneath.group().union(elsewhere.group()))
}

// Keeps the best path so far to each changed list.
fn note_changes(found: Trails, until: Stamp, edit best: Map<Text, Conflict>) {
  spec board = found.view.proposal.board
  proved require every top in found.tops {
    top == board or found.view.proposal.commit.lists.has(top)
  }

  proved require are_real(best, found.view.versions, found.view.proposal, until)
  claim are_real(best, found.view.versions, found.view.proposal, until)
  claim improves(best, old best, board)
  claim every name: Text {
    if found.has(name) { is_noted(best, found, until, name) }
  }

  proposal = found.view.proposal
  names = found.names()
  for done, name in names {
    invariant every other in names[..done] { is_noted(best, found, until, other) }

    commits = found.view.versions.edits_after(name, proposal.opened_at, until)
    if commits.is_empty() { continue }

    path = found.path_to(name)
    prove leads_to_change(
      View { versions: found.view.versions, proposal, side: found.view.side },
      until,
      path,
      name,
    )
    is_beaten = best.get(name) is some(other)
      and rank(other.path, proposal.board) <= rank(path, proposal.board)
    if not is_beaten { best[name] = Conflict { path, commits } }
  }
}

// Lower is better.
fn rank(path: [Text], board: Str) -> (Bool, Int) { (path.first() != board, path.size) }

spec fn are_real(
  best: Map<Text, Conflict>,
  versions: Versions,
  proposal: Proposal,
  until: Stamp,
) -> Bool {
  every name, conflict in best {
    conflict.path.last() == name and conflict.is_real(versions, proposal, until)
  }
}

spec fn has_as_good(best: Map<Text, Conflict>, name: Str, path: [Text], board: Str) -> Bool {
  best.get(name) is some(conflict) and is_as_good(conflict.path, path, board)
}

spec fn improves(best: Map<Text, Conflict>, earlier: Map<Text, Conflict>, board: Str) -> Bool {
  every name, conflict in earlier { has_as_good(best, name, conflict.path, board) }
}

// If the list has changed, whether it has a path that's as good as the one that this search found.
spec fn is_noted(best: Map<Text, Conflict>, found: Trails, until: Stamp, name: Str) -> Bool {
  if found.view.versions.edited_as_of(name, until) <= found.view.proposal.opened_at { return true }

  conflict = best.get(name) else return false
  is_from_board = conflict.path.first() == found.view.proposal.board
  is_as_short = conflict.path.size <= found.distance(name)
  if found.tops == [found.view.proposal.board] {
    is_from_board and is_as_short
  } else {
    is_from_board or is_as_short
  }
}
