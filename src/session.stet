// One engineer's work on one opened board. It sees the store as it was when the board was opened,
// along with its own drafts, and nobody else sees those until they're committed. An update replaces
// it with a session that's opened later.
import graph
import ./amounts { Snapshot }
import ./catalog { Catalog }
import ./conservation { Move, is_swapped }
import ./entries { has_three_values, is_merge }
import ./expansion
import ./integrity { Flaw }
import ./parts { Commit, Link, PartsList, Proposal, Quantity, Stamp }
import ./replacement { Swap }
import ./ties { Ties }
import ./versions { Versions }

pub type Session {
  pub readonly board: Text,
  pub readonly opened_at: Stamp,
  pub readonly drafts: Map<Text, PartsList>,
  pub readonly ties: Map<Text, Ties> = Map(),  // for each list that a replacement has changed
  pub readonly replaced: Set<Text> = Set(),    // the parts, apart from any that were put back
  // The board, and each list that an editable one has followed at some point in the session.
  editable: Set<Text>,
}
  // No edit moves the point from which conflicts are judged.
  claim every pub method { @board == old @board and @opened_at == old @opened_at }

pub type Edit =
  | set_part(part: Text, Quantity)
  | remove_part(part: Text)
  | add_subassembly(child: Text, Quantity)  // Creates an empty list, and follows it.
  | set_link(child: Text, Link)
  | remove_link(child: Text)
  | pin(child: Text, revision: Stamp?)  // With none, it's the revision that the session sees.
  | unpin(child: Text)

pub type EditError =
  | name_taken(Text)
  | not_beneath(list: Text, board: Text)
  | no_part(list: Text, part: Text)
  | no_link(list: Text, child: Text)
  | nothing_to_pin(Text)
  | too_new(name: Text, revision: Stamp)
  | too_old(board: Text, revision: Stamp, open: Stamp)

// Whether the proposal has this session's board, opening stamp and replaced parts, and just those
// of its drafts that differ from what was opened.
pub spec fn Session.proposes(self, versions: Versions, proposal: Proposal) -> Bool {
  proposal.board == @board
    and proposal.opened_at == @opened_at
    and identical(proposal.replaced, @replaced)
    and every name: Text {
      if @drafts.get(name) is some(draft) and versions.at(name, @opened_at) != draft {
        identical(proposal.commit.lists.get(name), some(draft))
      } else {
        not proposal.commit.lists.has(name)
      }
    }
}

pub spec fn Session.sees(self, catalog: Catalog, name: Str) -> PartsList? {
  @drafts.get(name) else catalog.versions.at(name, @opened_at)
}

pub fn Session.view(self, catalog: Catalog) -> Snapshot {
  Snapshot { catalog, stamp: @opened_at, drafts: @drafts }
}

// Whether an entry of the list clashes, or its tied parts do, or it's new and its name has been
// taken.
pub spec fn is_clash(opened: PartsList?, mine: PartsList, theirs: PartsList?, tied: Ties?) -> Bool {
  if theirs is some(after) and opened is some(before) {
    has_three_values(before.parts, mine.parts, after.parts)
      or has_three_values(before.links, mine.links, after.links)
      or (tied is some(groups)
        and any part: Text { groups.clash_at(part, before.parts, mine.parts, after.parts) })
  } else {
    theirs != opened
  }
}

// Whether the list has each entry that I changed as I left it, and every other as they did.
pub spec fn is_carried_over(
  list: PartsList,
  opened: PartsList?,
  mine: PartsList,
  theirs: PartsList?,
) -> Bool {
  before = opened else PartsList {}
  after = theirs else PartsList {}
  is_merge(list.parts, before.parts, mine.parts, after.parts)
    and is_merge(list.links, before.links, mine.links, after.links)
}

// Whether `after` is `before` with this edit. Which revision a default pin takes is only tested.
spec fn Edit.turns(self, before: PartsList, after: PartsList) -> Bool {
  keeps_parts = every name: Text {
    (self is :set_part(part, _) | :remove_part(part) and name == part)
      or after.parts.get(name) == before.parts.get(name)
  }

  keeps_links = every name: Text {
    @child() == name or after.links.get(name) == before.links.get(name)
  }

  keeps_parts and keeps_links and match self {
    :set_part(part, quantity) => after.parts.get(part) == quantity
    :remove_part(part) => not after.parts.has(part)
    :add_subassembly(child, quantity) => after.links.get(child) == Link { quantity }
    :set_link(child, link) => after.links.get(child) == link
    :remove_link(child) => not after.links.has(child)
    :pin(child, revision) => {
      after.links.get(child) is some(link)
        and link.quantity == before.links.get(child)?.quantity
        and link.pin is some(pin)
        and pin == (revision else pin)
    }
    :unpin(child) => {
      before.links.get(child) is some(link) and after.links.get(child) == Link { ..link, pin: none }
    }
  }
}

spec fn Edit.child(self) -> Text? {
  match self {
    :set_part(_, _) | :remove_part(_) => none
    :add_subassembly(child, _) | :set_link(child, _) | :pin(child, _) => child
    :remove_link(child) | :unpin(child) => child
  }
}

// Whether `moment` is the last commit after which that revision was the board's latest. With no
// revision, it's the store's latest commit.
pub spec fn is_last_moment(catalog: Catalog, board: Str, revision: Stamp?, moment: Stamp) -> Bool {
  last = catalog.versions.last_commit()
  number = revision else return moment == last
  catalog.revisions.lists(board, number)
    and number <= moment <= last
    and (moment == last or catalog.revisions.lists(board, moment + 1))
    and every later: Stamp {
      if number < later <= moment { not catalog.revisions.lists(board, later) }
    }
}

pub fn Session.open(catalog: Catalog, board: Str, revision: Stamp? = none) -> Session {
  claim if succeeds {
    result.board == board
      and is_last_moment(catalog, board, revision, result.opened_at)
      and result.drafts.is_empty()
      and result.ties.is_empty()
      and result.replaced.is_empty()
  }

  if catalog.versions.latest(board) is none { fail Flaw.no_list(board) }

  var session = Session.empty(board, last_moment(catalog, board, revision))
  session.reach(catalog, board)
  session
}

// Opens a board that doesn't exist yet.
pub fn Session.create(catalog: Catalog, board: Str) -> Session {
  claim succeeds == (catalog.versions.latest(board) is none)
  claim if succeeds {
    result.board == board
      and result.opened_at == catalog.versions.last_commit()
      and result.drafts.keys() == [board]
      and result.ties.is_empty()
      and result.replaced.is_empty()
  }

  var session = Session.empty(board, catalog.versions.last_commit())
  session.add_list(catalog, board)
  session
}

pub fn Session.apply(edit self, catalog: Catalog, list: Str, change: Edit) {
  // Only setting a part stops it from counting as replaced, and no edit changes the ties.
  claim identical(@ties, old @ties)
  claim every name: Text {
    @replaced.has(name)
      == ((old @replaced).has(name)
        and not (succeeds and change is :set_part(part, _) and part == name))
  }

  // It drafts no list but the one that's named, and a new subassembly.
  claim every name: Text {
    name == list
      or (change is :add_subassembly(child, _) and name == child)
      or identical(@drafts.get(name), (old @drafts).get(name))
  }

  // Of that list, it changes just the one part or link.
  claim if succeeds and (old self).sees(catalog, list) is some(before) {
    @drafts.get(list) is some(after) and change.turns(before, after)
  }

  if not @editable.has(list) { fail EditError.not_beneath(list, @board) }

  match change {
    :set_part(part, quantity) => {
      @draft(catalog, list).parts[part] = quantity
      @replaced.swap_remove(part)
    }
    :remove_part(part) => {
      _ = @draft(catalog, list).parts.swap_remove(part) else fail EditError.no_part(list, part)
    }
    :add_subassembly(child, quantity) => {
      @add_list(catalog, child)
      @set_link(catalog, list, child, Link { quantity })
    }
    :set_link(child, link) => @set_link(catalog, list, child, link)
    :remove_link(child) => {
      _ = @draft(catalog, list).links.swap_remove(child) else fail EditError.no_link(list, child)
    }
    :pin(child, revision) => {
      link = @link(catalog, list, child)
      seen = catalog.revisions.as_of(child, @opened_at)
      pin = revision else link.pin else seen else fail EditError.nothing_to_pin(child)
      @set_link(catalog, list, child, Link { ..link, pin })
    }
    :unpin(child) => {
      link = @link(catalog, list, child)
      @set_link(catalog, list, child, Link { ..link, pin: none })
    }
  }
}

// Whether this is `earlier` with the part swapped in just these lists.
spec fn Session.has_swapped(
  self,
  earlier: Session,
  catalog: Catalog,
  swaps: [Swap],
  old_part: Str,
  new_part: Str,
) -> Bool {
  every name: Text {
    if any made in swaps { made.list == name } {
      earlier.sees(catalog, name) is some(before)
        and @drafts.get(name) is some(after)
        and is_swapped(before, after, old_part, new_part)
    } else {
      identical(@drafts.get(name), earlier.drafts.get(name))
    }
  }
}

// Whether these are the `earlier` ties, with the two parts tied in just the swapped lists.
spec fn are_tied(
  ties: Map<Text, Ties>,
  earlier: Map<Text, Ties>,
  swaps: [Swap],
  old_part: Str,
  new_part: Str,
) -> Bool {
  every name: Text {
    if any made in swaps { made.list == name } {
      ties.get(name) is some(now) and now.links(earlier.get(name) else Ties(), old_part, new_part)
    } else {
      identical(ties.get(name), earlier.get(name))
    }
  }
}

// Swaps a part for another in every list of the board, or in none.
pub fn Session.replace(edit self, catalog: Catalog, old_part: Str, new_part: Str) -> List<Swap> {
  claim fails == (replacement.plan((old self).view(catalog), @board, old_part, new_part) fails)
  claim if fails { identical(self, old self) }

  // It changes just the lists that it returns, and says how many of the old part each had.
  claim if succeeds { @has_swapped(old self, catalog, result, old_part, new_part) }
  claim if succeeds { are_tied(@ties, old @ties, result, old_part, new_part) }
  claim if succeeds {
    every part: Text {
      @replaced.has(part) == (part == old_part or ((old @replaced).has(part) and part != new_part))
    }
  }

  claim if succeeds {
    every made in result {
      (old self).sees(catalog, made.list)?.parts.get(old_part) == made.moved
    }
  }

  claim if succeeds {
    every levels: Size {
      every other: Text {
        Move {
          before: (old self).view(catalog),
          after: @view(catalog),
          old_part,
          new_part,
        }.conserves(other, @board, none, levels)
      }
    }
  }

  swaps = replacement.plan(@view(catalog), @board, old_part, new_part)
  for done, planned in swaps {
    invariant @has_swapped(old self, catalog, swaps[..done], old_part, new_part)

    edit list = @draft(catalog, planned.list)
    _ = list.parts.swap_remove(old_part)
    list.parts[new_part] = planned.sum
  }

  tie(edit @ties, swaps, old_part, new_part)
  @replaced.add(old_part)
  @replaced.swap_remove(new_part)

  spec move = Move { before: (old self).view(catalog), after: @view(catalog), old_part, new_part }
  spec members = expansion.members_of(move.before, @board)
  prove move.covers(members)
  prove every levels: Size {
    every other: Text { move.conserves(other, @board, none, levels) }
  } by {
    move.adds_up(members, other, @board, levels)
  }

  swaps
}

// The moment that an update to this revision would move to.
pub fn Session.moment_of(self, catalog: Catalog, revision: Stamp?) -> Stamp {
  claim fails
    == (revision is some(wanted)
      and (not catalog.revisions.lists(@board, wanted) or any number: Stamp {
        wanted < number <= @opened_at and catalog.revisions.lists(@board, number)
      }))

  claim if succeeds { is_last_moment(catalog, @board, revision, result) }

  // An update never goes back.
  claim if succeeds and @opened_at <= catalog.versions.last_commit() { result >= @opened_at }

  moment = last_moment(catalog, @board, revision)
  if revision is some(wanted)
      and catalog.revisions.as_of(@board, @opened_at) is some(open)
      and wanted < open {
    fail EditError.too_old(@board, wanted, open)
  }

  moment
}

// The same edits, on the board as it was at a later moment. It's none if any of them clashes.
pub fn Session.updated(self, catalog: Catalog, moment: Stamp) -> Session? {
  claim (result is none) == any name, draft in @drafts {
    is_clash(
      catalog.versions.at(name, @opened_at),
      draft,
      catalog.versions.at(name, moment),
      @ties.get(name),
    )
  }

  claim if result is some(moved) {
    identical(moved.ties, @ties) and identical(moved.replaced, @replaced)
  }

  claim if result is some(moved) {
    moved.board == @board and moved.opened_at == moment and every name: Text {
      if @drafts.get(name) is some(draft) {
        moved.drafts.get(name) is some(list)
          and is_carried_over(
            list,
            catalog.versions.at(name, @opened_at),
            draft,
            catalog.versions.at(name, moment),
          )
      } else {
        not moved.drafts.has(name)
      }
    }
  }

  var drafts = Map<Text, PartsList>()
  for name, draft in @drafts {
    opened = catalog.versions.at(name, @opened_at)
    drafts[name] =
      try carried_over(opened, draft, catalog.versions.at(name, moment), @ties.get(name))
  }

  editable = graph.reachable(@editable.keys(), name => {
    (drafts.get(name) else committed(catalog, name, moment)).followed()
  })

  Session { board: @board, opened_at: moment, drafts, ties: @ties, replaced: @replaced, editable }
}

// Ends the session. A draft that has come back to what was opened isn't a change.
pub fn Session.into_proposal(take self, catalog: Catalog, engineer: Str) -> Proposal {
  claim @proposes(catalog.versions, result) and result.commit.engineer == engineer

  Session { board, opened_at, drafts, replaced, .. } = take self
  var lists = drafts
  lists.retain((name, draft) => catalog.versions.at(name, opened_at) != draft)
  Proposal { board, opened_at, commit: Commit { engineer, lists }, replaced }
}

fn Session.empty(board: Str, opened_at: Stamp) -> Session {
  Session { board, opened_at, drafts: Map(), editable: Set() }
}

fn Session.add_list(edit self, catalog: Catalog, name: Str) {
  if @drafts.has(name) or catalog.versions.at(name, @opened_at) is not none {
    fail EditError.name_taken(name)
  }

  @drafts[name] = PartsList {}
  @editable.add(name)
}

// Makes `top` editable, with all that it follows.
fn Session.reach(edit self, catalog: Catalog, top: Str) {
  if @editable.has(top) { return }
  if catalog.versions.at(top, @opened_at) is none { fail Flaw.no_list(top) }

  found = graph.reachable<Text>([top], name => {
    if @editable.has(name) { [] } else { committed(catalog, name, @opened_at).followed() }
  })

  @editable.add_all(found)
}

fn Session.draft(edit self, catalog: Catalog, name: Str) -> edit PartsList {
  @drafts.get_or_insert_by(name, () => copy committed(catalog, name, @opened_at))
}

fn Session.link(self, catalog: Catalog, list: Str, child: Str) -> Link {
  contents = @drafts.get(list) else committed(catalog, list, @opened_at)
  contents.links.get(child) else fail EditError.no_link(list, child)
}

fn Session.set_link(edit self, catalog: Catalog, list: Str, child: Str, link: Link) {
  if link.pin is some(revision) {
    if revision > @opened_at { fail EditError.too_new(child, revision) }
    if not catalog.revisions.has(child, revision) { fail Flaw.no_revision(child, revision) }
  } else {
    @reach(catalog, child)
  }

  @draft(catalog, list).links[child] = link
}

fn tie(edit ties: Map<Text, Ties>, swaps: [Swap], old_part: Str, new_part: Str) {
  claim are_tied(ties, old ties, swaps, old_part, new_part)

  for done, made in swaps {
    invariant are_tied(ties, old ties, swaps[..done], old_part, new_part)

    ties.get_or_insert(made.list, Ties()).add(old_part, new_part)
  }
}

fn last_moment(catalog: Catalog, board: Str, revision: Stamp?) -> Stamp {
  claim fails == (revision is some(number) and not catalog.revisions.lists(board, number))
  claim if succeeds { is_last_moment(catalog, board, revision, result) }

  number = revision else return catalog.versions.last_commit()
  if not catalog.revisions.has(board, number) { fail Flaw.no_revision(board, number) }

  next = catalog.revisions.next_after(board, number) else return catalog.versions.last_commit()
  next - 1
}

// A draft's edits, made to the list as others have left it. It's none if they clash.
fn carried_over(
  opened: read PartsList?,
  draft: PartsList,
  theirs: read PartsList?,
  tied: read Ties?,
) -> PartsList? {
  claim (result is none) == is_clash(opened, draft, theirs, tied)
  claim if result is some(list) { is_carried_over(list, opened, draft, theirs) }

  if theirs == opened { return draft }

  // No list is ever deleted, so one of these is only missing if my new list's name has been taken.
  before = try opened
  after = try theirs
  if tied is some(groups) {
    clashing = groups.clashing(before.parts, draft.parts, after.parts)
    if not clashing.is_empty() {
      prove groups.clash_at(clashing.key_at(0), before.parts, draft.parts, after.parts)
      return none
    }
  }

  PartsList {
    parts: try entries.merged(before.parts, draft.parts, after.parts),
    links: try entries.merged(before.links, draft.links, after.links),
  }
}

fn committed(catalog: Catalog, name: Str, stamp: Stamp) -> read PartsList {
  catalog.versions.at(name, stamp) else panic("a list that's reached is a draft or is committed")
}
