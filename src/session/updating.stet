// Carries an engineer's edits over to a later moment.
part of session

// Whether an entry of the list clashes, or its tied parts do, or it's new and its name has been
// taken.
pub spec fn is_clash(opened: PartsList?, mine: PartsList, theirs: PartsList?, tied: Ties?) -> Bool {
  if theirs is some(after) and opened is some(before) {
    has_three_values(before.parts, mine.parts, after.parts)
      or has_three_values(before.links, mine.links, after.links)
      or (tied is some(groups)
        and any part: Text { groups.clash_at(part, before.parts, mine.parts, after.parts) })
  } else {
    theirs != opened
  }
}

// Whether the list has each entry that I changed as I left it, and every other as they did.
pub spec fn is_carried_over(
  list: PartsList,
  opened: PartsList?,
  mine: PartsList,
  theirs: PartsList?,
) -> Bool {
  before = opened else PartsList {}
  after = theirs else PartsList {}
  is_merge(list.parts, before.parts, mine.parts, after.parts)
    and is_merge(list.links, before.links, mine.links, after.links)
}

// The same edits, on the board as it was at a later moment. It's none if any of them clashes.
pub fn Session.updated(self, catalog: Catalog, moment: Stamp) -> Session? {
  claim (result is none) == any name, draft in @drafts {
    is_clash(
      catalog.versions.at(name, @opened_at),
      draft,
      catalog.versions.at(name, moment),
      @replaced.ties.get(name),
    )
  }

  claim if result is some(moved) { identical(moved.replaced, @replaced) }

  claim if result is some(moved) {
    moved.board == @board and moved.opened_at == moment and every name: Text {
      if @drafts.get(name) is some(draft) {
        moved.drafts.get(name) is some(list)
          and is_carried_over(
            list,
            catalog.versions.at(name, @opened_at),
            draft,
            catalog.versions.at(name, moment),
          )
      } else {
        not moved.drafts.has(name)
      }
    }
  }

  var drafts = Map<Text, PartsList>()
  for name, draft in @drafts {
    opened = catalog.versions.at(name, @opened_at)
    drafts[name] =
      try carried_over(opened, draft, catalog.versions.at(name, moment), @replaced.ties.get(name))
  }

  editable = graph.reachable(@editable.keys(), name => {
    (drafts.get(name) else committed(catalog, name, moment)).followed()
  })

  Session { board: @board, opened_at: moment, drafts, replaced: @replaced, editable }
}

// A draft's edits, made to the list as others have left it. It's none if they clash.
fn carried_over(
  opened: read PartsList?,
  draft: PartsList,
  theirs: read PartsList?,
  tied: read Ties?,
) -> PartsList? {
  claim (result is none) == is_clash(opened, draft, theirs, tied)
  claim if result is some(list) { is_carried_over(list, opened, draft, theirs) }

  if theirs == opened { return draft }

  // No list is ever deleted, so one of these is only missing if my new list's name has been taken.
  before = try opened
  after = try theirs
  if tied is some(groups) {
    clashing = groups.clashing(before.parts, draft.parts, after.parts)
    if not clashing.is_empty() {
      prove groups.clash_at(clashing.key_at(0), before.parts, draft.parts, after.parts)
      return none
    }
  }

  PartsList {
    parts: try entries.merged(before.parts, draft.parts, after.parts),
    links: try entries.merged(before.links, draft.links, after.links),
  }
}
