// Carries an engineer's edits over to a later moment.
part of session

// `moved` replaces the session. It's none if anything that's shown clashes.
pub data Update { shown: List<Shift>, moved: Session? }

// Whether the list has each entry that I changed as I left it, and every other as they did.
pub spec fn is_carried_over(
  list: PartsList,
  opened: PartsList?,
  mine: PartsList,
  theirs: PartsList?,
) -> Bool {
  before = opened else PartsList {}
  after = theirs else PartsList {}
  is_merge(list.parts, before.parts, mine.parts, after.parts)
    and is_merge(list.links, before.links, mine.links, after.links)
}

// Whether this is `earlier` at that moment, with each of its drafts carried over.
pub spec fn Session.is_moved_from(self, earlier: Session, catalog: Catalog, moment: Stamp) -> Bool {
  @board == earlier.board
    and @opened_at == moment
    and identical(@replaced, earlier.replaced)
    and every name: Text {
      if earlier.drafts.get(name) is some(draft) {
        @drafts.get(name) is some(list)
          and is_carried_over(
            list,
            catalog.versions.at(name, earlier.opened_at),
            draft,
            catalog.versions.at(name, moment),
          )
      } else {
        not @drafts.has(name)
      }
    }
}

// Shows what has shifted by a later moment, and moves the same edits there unless any clashes.
pub fn Session.update(self, catalog: Catalog, moment: Stamp) -> Update {
  require @opened_at <= moment

  claim identical(result.shown, shifts.find(catalog, @draft_proposal(catalog), moment))
  claim (result.moved is none) == any name, draft in @drafts {
    is_clash(
      catalog.versions.at(name, @opened_at),
      draft,
      catalog.versions.at(name, moment),
      @replaced.ties.get(name),
    )
  }

  claim if result.moved is some(moved) { moved.is_moved_from(self, catalog, moment) }

  proposal = @draft_proposal(catalog)
  shown = shifts.find(catalog, proposal, moment)
  prove every name, draft in @drafts {
    clashes_in(catalog.versions, proposal, moment, name) == is_clash(
      catalog.versions.at(name, @opened_at),
      draft,
      catalog.versions.at(name, moment),
      @replaced.ties.get(name),
    )
  }

  has_clash = shown.any(shift => shift.detail.has_clash())
  Update { shown, moved: if has_clash { none } else { @moved_to(catalog, moment) } }
}

fn Session.moved_to(self, catalog: Catalog, moment: Stamp) -> Session {
  claim result.is_moved_from(self, catalog, moment)

  var drafts = Map<Text, PartsList>()
  for name, draft in @drafts {
    opened = catalog.versions.at(name, @opened_at)
    drafts[name] = carried_over(opened, draft, catalog.versions.at(name, moment))
  }

  editable = graph.reachable(@editable.keys(), name => {
    (drafts.get(name) else committed(catalog, name, moment)).followed()
  })

  Session { board: @board, opened_at: moment, drafts, replaced: @replaced, editable }
}

// A draft's edits, made to the list as others have left it.
fn carried_over(opened: read PartsList?, draft: PartsList, theirs: read PartsList?) -> PartsList {
  claim is_carried_over(result, opened, draft, theirs)

  if theirs == opened { return draft }

  before = opened else panic("a new list whose name is taken clashes")
  after = theirs else panic("a list is never deleted")
  PartsList {
    parts: entries.merged(before.parts, draft.parts, after.parts),
    links: entries.merged(before.links, draft.links, after.links),
  }
}
