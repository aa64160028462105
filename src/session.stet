// One engineer's work on one opened board. It sees the store as it was when the board was opened,
// along with its own drafts, and nobody else sees those until they're committed. This file opens a
// session and makes its proposal, and each part in session/ is one thing that it can do meanwhile.
import graph
import ./catalog { Catalog }
import ./conservation { Move, is_swapped }
import ./entries { is_merge }
import ./expansion
import ./integrity { Flaw }
import ./parts { Commit, Link, PartsList, Quantity, Stamp }
import ./proposal { Proposal }
import ./replaced { Replaced }
import ./replacement { Swap }
import ./shifts { Shift, clashes_in, is_clash }
import ./snapshot { Snapshot }
import ./versions { Versions }

part session/editing, session/moments, session/replacing, session/updating

pub type Session {
  pub readonly board: Text,
  pub readonly opened_at: Stamp,
  pub readonly drafts: Map<Text, PartsList>,
  pub readonly replaced: Replaced = Replaced(),
  // The board, and each list that an editable one has followed at some point in the session.
  editable: Set<Text>,
}
  // No edit moves the point from which conflicts are judged.
  claim every pub method { @board == old @board and @opened_at == old @opened_at }

pub type EditError =
  | name_taken(Text)
  | not_beneath(list: Text, board: Text)
  | no_part(list: Text, part: Text)
  | no_link(list: Text, child: Text)
  | nothing_to_pin(Text)
  | too_new(name: Text, revision: Stamp)
  | too_old(board: Text, revision: Stamp, open: Stamp)

// Whether the proposal has this session's board, opening stamp and replacements, and just those
// of its drafts that differ from what was opened.
pub spec fn Session.proposes(self, versions: Versions, proposal: Proposal) -> Bool {
  proposal.board == @board
    and proposal.opened_at == @opened_at
    and identical(proposal.replaced, @replaced)
    and every name: Text {
      if @drafts.get(name) is some(draft) and versions.at(name, @opened_at) != draft {
        identical(proposal.commit.lists.get(name), some(draft))
      } else {
        not proposal.commit.lists.has(name)
      }
    }
}

pub spec fn Session.sees(self, catalog: Catalog, name: Str) -> PartsList? {
  @drafts.get(name) else catalog.versions.at(name, @opened_at)
}

pub fn Session.snapshot(self, catalog: Catalog) -> Snapshot {
  Snapshot { catalog, stamp: @opened_at, drafts: @drafts }
}

pub fn Session.open(catalog: Catalog, board: Str, revision: Stamp? = none) -> Session {
  claim if succeeds {
    result.board == board
      and is_last_moment(catalog, board, revision, result.opened_at)
      and result.drafts.is_empty()
      and result.replaced.is_empty()
  }

  if catalog.versions.latest(board) is none { fail Flaw.no_list(board) }

  var session = Session.empty(board, last_moment(catalog, board, revision))
  session.reach(catalog, board)
  session
}

// Opens a board that doesn't exist yet.
pub fn Session.create(catalog: Catalog, board: Str) -> Session {
  claim succeeds == (catalog.versions.latest(board) is none)
  claim if succeeds {
    result.board == board
      and result.opened_at == catalog.versions.last_commit()
      and result.drafts.keys() == [board]
      and result.replaced.is_empty()
  }

  var session = Session.empty(board, catalog.versions.last_commit())
  session.add_list(catalog, board)
  session
}

// Ends the session, so the drafts move into the proposal without being copied.
pub fn Session.into_proposal(take self, catalog: Catalog, engineer: Str) -> Proposal {
  claim @proposes(catalog.versions, result) and result.commit.engineer == engineer

  Session { board, opened_at, drafts, replaced, .. } = take self
  var lists = drafts
  lists.retain((name, draft) => is_change(catalog, opened_at, name, draft))
  Proposal { board, opened_at, commit: Commit { engineer, lists }, replaced }
}

// The proposal so far, for a session that goes on. It's never saved, so it names no engineer.
pub fn Session.draft_proposal(self, catalog: Catalog) -> Proposal {
  claim @proposes(catalog.versions, result)

  lists = @drafts.filter((name, draft) => is_change(catalog, @opened_at, name, draft))
  commit = Commit { engineer: "", lists }
  Proposal { board: @board, opened_at: @opened_at, commit, replaced: @replaced }
}

// A draft that has come back to what was opened isn't a change.
fn is_change(catalog: Catalog, opened_at: Stamp, name: Str, draft: PartsList) -> Bool {
  catalog.versions.at(name, opened_at) != draft
}

fn Session.empty(board: Str, opened_at: Stamp) -> Session {
  Session { board, opened_at, drafts: Map(), editable: Set() }
}

fn Session.add_list(edit self, catalog: Catalog, name: Str) {
  if @drafts.has(name) or catalog.versions.at(name, @opened_at) is not none {
    fail EditError.name_taken(name)
  }

  @drafts[name] = PartsList {}
  @editable.add(name)
}

// Makes `top` editable, with all that it follows.
fn Session.reach(edit self, catalog: Catalog, top: Str) {
  if @editable.has(top) { return }
  if catalog.versions.at(top, @opened_at) is none { fail Flaw.no_list(top) }

  found = graph.reachable<Text>([top], name => {
    if @editable.has(name) { [] } else { committed(catalog, name, @opened_at).followed() }
  })

  @editable.add_all(found)
}

fn Session.draft(edit self, catalog: Catalog, name: Str) -> edit PartsList {
  @drafts.get_or_insert_by(name, () => copy committed(catalog, name, @opened_at))
}

fn committed(catalog: Catalog, name: Str, stamp: Stamp) -> read PartsList {
  catalog.versions.at(name, stamp) else panic("a list that's reached is a draft or is committed")
}
