// Decides whether a proposal becomes a commit. It reads no file, and saves nothing.
import ./catalog { Catalog }
import ./conflicts { Conflict }
import ./guarantees
import ./integrity { Flaw }
import ./proposal { Proposal }
import ./replacement { Holding }
import ./snapshot { has_none_of }
import ./trails { Trails, View }

// Why a proposal isn't saved.
pub type Reason =
  | refused(List<Conflict>)
  | invalid(CommitError)
  | unchanged  // The review still stands, and there's nothing to save.

pub type CommitError =
  | flawed(Flaw)
  | unfollowed(board: Text, lists: List<Text>)
  | still_held(board: Text, List<Holding>)

// Whether a commit of this would keep every rule.
pub spec fn is_acceptable(catalog: Catalog, proposal: Proposal) -> Bool {
  not conflicts.is_stale(catalog, proposal)
    and catalog.admits(proposal.commit)
    and (every name, _ in proposal.commit.lists { drafted(catalog, proposal).reaches(name) })
    and has_none_of(
      replacement.proposed(catalog, proposal),
      proposal.board,
      proposal.replaced.parts,
    )
}

// It's none if the proposal is to be saved.
pub fn reason_not_to_save(catalog: Catalog, proposal: Proposal) -> Reason? {
  spec is_stale = conflicts.is_stale(catalog, proposal)
  claim (result is some(:refused(_))) == is_stale
  claim if result is some(:refused(shown)) {
    identical(shown, conflicts.explain(catalog, proposal, catalog.versions.last_commit()))
  }

  // Any other proposal is saved, unless it's empty, integrity.check finds a flaw in it, it edits a
  // list that its board doesn't follow, or its board holds a part that was replaced.
  spec holdings = replacement.still_held(catalog, proposal)
  spec unfollowed_lists = unfollowed_edits(catalog, proposal)
  claim if not is_stale {
    (result is some(:invalid(_)))
        == (integrity.check(catalog, proposal.commit) fails
          or not unfollowed_lists.is_empty()
          or not holdings.is_empty())
      and (result is some(:unchanged)) == (proposal.commit.lists.is_empty() and holdings.is_empty())
  }

  claim if result is none { is_acceptable(catalog, proposal) }

  // The mistake names just the lists that aren't followed, and a cycle is reported ahead of it.
  claim if result is some(:invalid(:unfollowed(board, lists))) {
    board == proposal.board
      and lists == unfollowed_lists
      and not lists.is_empty()
      and catalog.admits(proposal.commit)
  }

  // A replaced part is reported after every other mistake, even with nothing to save.
  claim if result is some(:invalid(:still_held(board, named))) {
    board == proposal.board
      and named == holdings
      and not named.is_empty()
      and unfollowed_lists.is_empty()
      and catalog.admits(proposal.commit)
  }

  claim if result is some(:unchanged) { guarantees.is_rid_of_replaced(catalog, proposal) }

  if conflicts.is_stale(catalog, proposal) {
    return :refused(conflicts.explain(catalog, proposal, catalog.versions.last_commit()))
  }

  integrity.check(catalog, proposal.commit) catch flaw { return :invalid(:flawed(flaw)) }
  unfollowed = unfollowed_edits(catalog, proposal)
  if not unfollowed.is_empty() { return :invalid(:unfollowed(proposal.board, unfollowed)) }
  held = replacement.still_held(catalog, proposal)
  if not held.is_empty() { return :invalid(:still_held(proposal.board, held)) }
  if proposal.commit.lists.is_empty() {
    proof guarantees.no_replaced_part_is_committed(catalog, proposal, catalog)
    return :unchanged
  }

  none
}

// The edited lists that the board, with those edits, doesn't reach through unpinned links. This is
// no part of integrity.check, since a journal may hold such commits from earlier builds.
fn unfollowed_edits(catalog: Catalog, proposal: Proposal) -> List<Text> {
  claim result.is_sorted()
  claim every name: Text {
    result.has(name)
      == (proposal.commit.lists.has(name) and not drafted(catalog, proposal).reaches(name))
  }

  view = View { versions: catalog.versions, proposal, side: :drafted }
  board: List<Text> = [proposal.board]
  edited = proposal.commit.lists.keys()

  // The search covers the whole assembly, so it's skipped if no other list was edited.
  prove view.has_path(board, proposal.board)
  if edited.all(name => name == proposal.board) { return [] }

  beneath = Trails.search(view, board)
  prove every name: Text { beneath.has(name) == view.reaches(name) } by {
    beneath.has_what_is_reached(name)
  }

  edited.filter(name => not beneath.has(name)).sorted()
}

// For the claims, which mustn't share it with the search that they check.
spec fn drafted(catalog: Catalog, proposal: Proposal) -> View {
  View { versions: catalog.versions, proposal, side: :drafted }
}
