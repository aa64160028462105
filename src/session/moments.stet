// Which commit a board is opened at, or updated to.
part of session

// Whether `moment` is the last commit after which that revision was the board's latest. With no
// revision, it's the store's latest commit.
pub spec fn is_last_moment(catalog: Catalog, board: Str, revision: Stamp?, moment: Stamp) -> Bool {
  last = catalog.versions.last_commit()
  number = revision else return moment == last
  catalog.revisions.lists(board, number)
    and number <= moment <= last
    and (moment == last or catalog.revisions.lists(board, moment + 1))
    and every later: Stamp {
      if number < later <= moment { not catalog.revisions.lists(board, later) }
    }
}

// The moment that an update to this revision would move to.
pub fn Session.moment_of(self, catalog: Catalog, revision: Stamp?) -> Stamp {
  claim fails
    == (revision is some(wanted)
      and (not catalog.revisions.lists(@board, wanted) or any number: Stamp {
        wanted < number <= @opened_at and catalog.revisions.lists(@board, number)
      }))

  claim if succeeds { is_last_moment(catalog, @board, revision, result) }

  // An update never goes back.
  claim if succeeds and @opened_at <= catalog.versions.last_commit() { result >= @opened_at }

  moment = last_moment(catalog, @board, revision)
  if revision is some(wanted)
      and catalog.revisions.as_of(@board, @opened_at) is some(open)
      and wanted < open {
    fail EditError.too_old(@board, wanted, open)
  }

  moment
}

fn last_moment(catalog: Catalog, board: Str, revision: Stamp?) -> Stamp {
  claim fails == (revision is some(number) and not catalog.revisions.lists(board, number))
  claim if succeeds { is_last_moment(catalog, board, revision, result) }

  number = revision else return catalog.versions.last_commit()
  if not catalog.revisions.has(board, number) { fail Flaw.no_revision(board, number) }

  next = catalog.revisions.next_after(board, number) else return catalog.versions.last_commit()
  next - 1
}
