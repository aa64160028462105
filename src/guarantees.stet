// SPEC.md's three rules, which lists a commit may change, and what an update or a replacement
// keeps. Those about conflicts are in terms of links and edits alone, and don't mention the stamps
// or the index that the engine decides by.
import ./catalog { Catalog }
import ./conflicts { is_stale }
import ./conservation { Move }
import ./expansion { Totals, are_totals_of, counted, expand }
import ./parts { PartsList, Stamp }
import ./proposal { Proposal }
import ./replacement { proposed }
import ./session { Session, is_carried_over }
import ./shifts { is_clash }
import ./snapshot { Snapshot, has_none_of }
import ./ties { Ties }
import ./trails { View }
import ./versions { Versions }

// The rules below and the engine both go by `follows`, so a slip in it would change both.
pub proof fn only_unpinned_links_are_followed(list: PartsList) {
  claim every child, link in list.links { list.follows(child) == (link.pin is none) }
  claim every child: Text { list.links.has(child) or not list.follows(child) }
}

// The opened board, each list in the commit, and each list that one of those would follow.
spec fn is_relied_on(proposal: Proposal, name: Str) -> Bool {
  name == proposal.board
    or proposal.commit.lists.has(name)
    or any _, list in proposal.commit.lists { list.follows(name) }
}

// An edit at the end of any unpinned path, however long, makes the proposal stale.
pub proof fn a_reachable_change_is_noticed(catalog: Catalog, proposal: Proposal, path: [Text]) {
  require catalog.versions.is_unpinned_path(path, proposal.opened_at)
  require is_relied_on(proposal, path[0])
  require catalog.versions.edited_at(path[path.size - 1]) > proposal.opened_at
  claim is_stale(catalog, proposal)

  stamp_covers_path(catalog, path, proposal.opened_at, path.size - 1)
}

// Take a group of lists that holds all that the proposal relies on, and that only pinned links
// leave. No edit outside it makes the proposal stale.
pub proof fn no_other_change_disturbs(catalog: Catalog, proposal: Proposal, group: SpecSet<Text>) {
  require every name: Text {
    if is_relied_on(proposal, name) { group.has(name) }
  }

  require every parent: Text {
    every child: Text {
      if group.has(parent) and catalog.versions.follows(parent, child, proposal.opened_at) {
        group.has(child)
      }
    }
  }

  require catalog.versions.is_unedited(group, proposal.opened_at)
  claim not is_stale(catalog, proposal)

  prove catalog.followers.is_closed(group) by {
    catalog.versions.unedited_is_latest(proposal.opened_at)
  }
}

// A commit only replaces contents that its engineer has seen.
pub proof fn no_unseen_work_is_overwritten(catalog: Catalog, proposal: Proposal, name: Text) {
  require proposal.commit.lists.has(name) and not is_stale(catalog, proposal)
  claim identical(catalog.versions.latest(name), catalog.versions.at(name, proposal.opened_at))
}

// What the board follows in the engineer's own view, it reaches once the commit is in, whatever
// others have committed meanwhile.
pub proof fn a_followed_list_is_reached(
  catalog: Catalog,
  proposal: Proposal,
  after: Versions,
  name: Text,
) {
  spec drafted = View { versions: catalog.versions, proposal, side: :drafted }

  require not is_stale(catalog, proposal) and after.adds(proposal.commit, catalog.versions)
  require drafted.reaches(name)

  claim after.reaches(proposal.board, name, after.last_commit())

  prove every path: List<Text> {
    if path.first() == proposal.board and drafted.has_path(path, name) {
      after.is_unpinned_path(path, after.last_commit())
    }
  } by {
    drafted_path_is_unshifted(catalog, proposal, path, name)
    catalog.versions.unedited_is_latest(proposal.opened_at)
  }
}

// Whether `kept` has each part and link that `changed` added, altered or removed, just as it was
// left.
spec fn keeps_changes(kept: PartsList?, opened: PartsList?, changed: PartsList?) -> Bool {
  (changed is none or kept is not none) and every entry: Text {
    (changed?.parts.get(entry) == opened?.parts.get(entry)
        or kept?.parts.get(entry) == changed?.parts.get(entry))
      and (changed?.links.get(entry) == opened?.links.get(entry)
        or kept?.links.get(entry) == changed?.links.get(entry))
  }
}

// After an update, the engineer sees all of their own changes to any list, and all of everyone
// else's.
pub proof fn an_update_loses_no_edit(catalog: Catalog, work: Session, moment: Stamp, name: Text) {
  spec opened = catalog.versions.at(name, work.opened_at)

  require work.opened_at <= moment

  claim if work.update(catalog, moment) returns found {
    if found.moved is some(moved) {
      keeps_changes(moved.sees(catalog, name), opened, work.sees(catalog, name))
        and keeps_changes(moved.sees(catalog, name), opened, catalog.versions.at(name, moment))
    }
  }

  prove opened is none or catalog.versions.at(name, moment) is not none
  if work.update(catalog, moment) returns found {
    if found.moved is some(moved) and work.drafts.get(name) is some(draft) {
      spec theirs = catalog.versions.at(name, moment)
      prove not is_clash(opened, draft, theirs, work.replaced.ties.get(name))
      prove moved.drafts.get(name) is some(list) and is_carried_over(list, opened, draft, theirs)
    }
  }
}

// Whether the two versions of a list have the same quantity of each part that's tied to this one.
spec fn agree_on(tied: Ties, part: Str, one: PartsList?, other: PartsList?) -> Bool {
  every name: Text {
    if tied.joins(part, name) { one?.parts.get(name) == other?.parts.get(name) }
  }
}

// An update never mixes two engineers' quantities of the parts that a replacement moved pieces
// between. They're all as one side left them, and the other side did nothing else to them.
pub proof fn an_update_mixes_no_moved_pieces(
  catalog: Catalog,
  work: Session,
  moment: Stamp,
  name: Text,
  part: Text,
) {
  spec opened = catalog.versions.at(name, work.opened_at)
  spec mine = work.sees(catalog, name)
  spec theirs = catalog.versions.at(name, moment)

  require work.opened_at <= moment

  claim if work.update(catalog, moment) returns found {
    if found.moved is some(moved) and work.replaced.ties.get(name) is some(tied) {
      kept = moved.sees(catalog, name)
      (agree_on(tied, part, kept, mine) and agree_on(tied, part, theirs, opened))
        or (agree_on(tied, part, kept, theirs) and agree_on(tied, part, mine, opened))
        or (agree_on(tied, part, kept, mine) and agree_on(tied, part, kept, theirs))
    }
  }
}

// Take a review on either side of a replacement. The second shows none of the old part, pinned or
// not, and the new one has both totals. No other total changes.
pub proof fn a_replacement_moves_every_piece(
  move: Move,
  board: Text,
  first: Totals,
  second: Totals,
) {
  require every levels: Size {
    every other: Text { move.conserves(other, board, none, levels) }
  }

  require are_totals_of(first, move.before, board) and are_totals_of(second, move.after, board)
  claim not second.has(move.old_part)
  claim counted(second, move.new_part)
    == counted(first, move.old_part) + counted(first, move.new_part)
  claim every part: Text {
    part == move.old_part or part == move.new_part or counted(second, part) == counted(first, part)
  }
}

// Whether the board's latest revision has none of the parts that the engineer has replaced.
pub spec fn is_rid_of_replaced(catalog: Catalog, proposal: Proposal) -> Bool {
  latest = Snapshot.committed(catalog, catalog.versions.last_commit())
  has_none_of(latest, proposal.board, proposal.replaced.parts)
}

// A part that the board was found not to have isn't in the revision that's then committed.
pub proof fn no_replaced_part_is_committed(catalog: Catalog, proposal: Proposal, after: Catalog) {
  require has_none_of(proposed(catalog, proposal), proposal.board, proposal.replaced.parts)
  require catalog.admits(proposal.commit)
  require after.versions.adds(proposal.commit, catalog.versions)
    or (identical(after, catalog) and proposal.commit.lists.is_empty())
  claim is_rid_of_replaced(after, proposal)

  spec saved = Snapshot.committed(after, after.versions.last_commit())
  prove every part in proposal.replaced.parts {
    every levels: Size { saved.amount(part, proposal.board, none, levels) == 0 }
  } by {
    // The commit saves the drafts as they are, and their pins lead to earlier commits.
    proposed(catalog, proposal)
      .has_same_amounts(saved, catalog.versions.last_commit(), part, proposal.board, none, levels)
  }
}

// A committed revision is still there after any later commits, and has the same totals. That each
// expansion finishes is only tested.
pub proof fn a_revision_always_expands_the_same(
  earlier: Catalog,
  later: Catalog,
  name: Text,
  revision: Stamp,
) {
  spec before = Snapshot.committed(earlier, revision)
  spec after = Snapshot.committed(later, revision)

  require later.extends(earlier) and earlier.revisions.has(name, revision)

  claim later.revisions.has(name, revision)
  claim if expand(before, name) returns first {
    if expand(after, name) returns second { first == second }
  }

  if expand(before, name) returns first {
    if expand(after, name) returns second { same_totals(before, after, name, first, second) }
  }
}

// Each commit extends the catalog, and so does any series of them.
pub proof fn extending_is_transitive(first: Catalog, second: Catalog, third: Catalog) {
  require second.extends(first) and third.extends(second)
  claim third.extends(first)
}

proof fn same_totals(
  earlier: Snapshot,
  later: Snapshot,
  name: Text,
  first: Totals,
  second: Totals,
) {
  require earlier.stamp == later.stamp and earlier.drafts.is_empty() and later.drafts.is_empty()
  require earlier.catalog.versions.has_pins_in_past()
    and later.catalog.versions.keeps(earlier.catalog.versions)
  require earlier.stamp <= earlier.catalog.versions.last_commit()
  require are_totals_of(first, earlier, name) and are_totals_of(second, later, name)
  claim first == second

  prove every levels: Size {
    every part: Text {
      if earlier.ends_within(name, none, levels) { counted(first, part) == counted(second, part) }
    }
  } by {
    // A revision's assembly reads nothing that's later than the revision, since each pin leads
    // back.
    earlier.has_same_amounts(later, earlier.stamp, part, name, none, levels)
  }

  prove every part: Text { first.get(part) == second.get(part) } by {
    if first.get(part) is some(one) and second.get(part) is some(other) {
      one.equals_by_value(other)
    }
  }
}

proof fn stamp_covers_path(catalog: Catalog, path: [Text], since: Stamp, depth: Int) {
  require catalog.versions.is_unpinned_path(path, since) and 0 <= depth < path.size
  claim if catalog.revisions.stamp(path[0]) <= since {
    catalog.revisions.stamp(path[depth]) <= since
  }

  catalog.versions.unedited_is_latest(since)
  if depth > 0 { stamp_covers_path(catalog, path, since, depth - 1) }
}

proof fn drafted_path_is_unshifted(catalog: Catalog, proposal: Proposal, path: [Text], name: Text) {
  require View { versions: catalog.versions, proposal, side: :drafted }.has_path(path, name)
  require path[0] == proposal.board and not is_stale(catalog, proposal)
  claim every list in path { catalog.revisions.stamp(list) <= proposal.opened_at }

  catalog.versions.unedited_is_latest(proposal.opened_at)
  if path.size > 1 {
    drafted_path_is_unshifted(catalog, proposal, path[..path.size - 1], path[path.size - 2])
    prove catalog.revisions.stamp(path[path.size - 2]) <= proposal.opened_at
    prove catalog.revisions.stamp(name) <= proposal.opened_at
  }
}
