// Plays a script's steps against a store. Any number of engineers can each have a board open.
import ./expansion
import ./parts { Stamp }
import ./reports
import ./script { Step }
import ./session { Session, is_last_moment }
import ./store { Store }

pub type Runner {
  store: Store,
  pub readonly sessions: Map<Text, Session> = Map(),  // by engineer
  pub readonly has_refusal_or_clash: Bool = false,
}

pub type OrderError = already_open(engineer: Text, board: Text) | nothing_open(engineer: Text)

pub fn Runner.new(take store: Store) -> Runner { Runner { store } }

// Returns what the step prints.
pub fn Runner.play(edit self, step: Step) -> Text {
  claim step.action is :commit or Store.commit never called
  claim every other: Text {
    other == step.engineer or identical(@sessions.get(other), (old @sessions).get(other))
  }

  // No commit, edit or update is skipped, and a board is only opened after catching up with the
  // journal.
  claim if succeeds and step.action is :commit { Runner.commit(_, step.engineer) returned _ }
  claim if succeeds and step.action is :change(list, change) {
    Session.apply(_, _, list, change) returned _
  }

  claim if succeeds and step.action is :replace(old_part, new_part) {
    Session.replace(_, _, old_part, new_part) returned _
      and last Session.replace returned swaps
      and result == reports.replaced(step.engineer, old_part, new_part, swaps)
  }

  claim if succeeds and step.action is :update(revision) {
    Runner.update(_, step.engineer, revision) returned _
      and last Runner.update returned report
      and report == result
  }

  claim before Session.open(_, _, _) { Store.refresh returned _ }
  claim before Session.create(_, _) { Store.refresh returned _ }

  // A session starts from the moment that's asked for, and keeps its board and that stamp until
  // it's closed. Only an update moves the stamp.
  claim if @sessions.get(step.engineer) is some(work) {
    if (old @sessions).get(step.engineer) is some(earlier) {
      work.board == earlier.board
        and (work.opened_at == earlier.opened_at or step.action is :update(_))
    } else {
      match step.action {
        :open(board, revision) => {
          work.board == board and is_last_moment(@store.catalog, board, revision, work.opened_at)
        }
        :create(board) => {
          work.board == board and work.opened_at == @store.catalog.versions.last_commit()
        }
        else => false
      }
    }
  }

  engineer = step.engineer
  match step.action {
    :open(board, revision) => {
      @prepare_to_open(engineer)
      @sessions[engineer] = Session.open(@store.catalog, board, revision)
    }
    :create(board) => {
      @prepare_to_open(engineer)
      @sessions[engineer] = Session.create(@store.catalog, board)
    }
    :change(list, change) => {
      edit work = @sessions.get(engineer) else fail OrderError.nothing_open(engineer)
      work.apply(@store.catalog, list, change)
    }
    :replace(old_part, new_part) => {
      edit work = @sessions.get(engineer) else fail OrderError.nothing_open(engineer)
      swaps = work.replace(@store.catalog, old_part, new_part)
      return reports.replaced(engineer, old_part, new_part, swaps)
    }
    :review => return @review(engineer)
    :update(revision) => return @update(engineer, revision)
    :commit => return @commit(engineer)
    :abort => _ = @close(engineer)
  }

  ""
}

fn Runner.prepare_to_open(edit self, engineer: Str) {
  if @sessions.get(engineer) is some(work) { fail OrderError.already_open(engineer, work.board) }
  @store.refresh()
}

fn Runner.close(edit self, engineer: Str) -> Session {
  @sessions.swap_remove(engineer) else fail OrderError.nothing_open(engineer)
}

fn Runner.review(self, engineer: Str) -> Text {
  // A review is of the board as it was opened, with this engineer's drafts.
  claim before expansion.expand(snapshot, root) {
    @sessions.get(engineer) is some(work)
      and root == work.board
      and snapshot.stamp == work.opened_at
      and identical(snapshot.drafts, work.drafts)
  }

  work = @sessions.get(engineer) else fail OrderError.nothing_open(engineer)
  totals = expansion.expand(work.snapshot(@store.catalog), work.board)
  reports.totals("{engineer}: reviewed {work.board}", totals)
}

fn Runner.update(edit self, engineer: Str, revision: Stamp?) -> Text {
  claim before Session.moment_of(_, _, _) { Store.refresh returned _ }

  // It never goes back, so guarantees.an_update_loses_no_edit applies.
  claim before Session.update(work, catalog, moment) {
    if work.opened_at <= catalog.versions.last_commit() { work.opened_at <= moment }
  }

  // The session only moves to the moment that's asked for, and only with a report of what had
  // shifted under its edits by then. A clash or a mistake leaves it as it was.
  claim if fails { identical(@sessions, old @sessions) }
  claim if succeeds {
    (old @sessions).get(engineer) is some(work)
      and any Session.update(session, catalog, moment) returned found {
        identical(session, work)
          and identical(catalog, @store.catalog)
          and is_last_moment(catalog, work.board, revision, moment)
          and if found.moved is some(moved) {
            identical(@sessions.get(engineer), some(moved))
              and @has_refusal_or_clash == old @has_refusal_or_clash
              and result == reports.updated(
                engineer,
                work.board,
                catalog.revisions.as_of(work.board, moment),
                found.shown,
                catalog.versions,
              )
          } else {
            identical(@sessions, old @sessions)
              and @has_refusal_or_clash
              and result == reports.clashed(engineer, work.board, found.shown, catalog.versions)
          }
      }
  }

  work = @sessions.get(engineer) else fail OrderError.nothing_open(engineer)
  @store.refresh()

  catalog = @store.catalog
  moment = work.moment_of(catalog, revision)
  found = work.update(catalog, moment)
  moved = take found.moved else {
    @has_refusal_or_clash = true
    return reports.clashed(engineer, work.board, found.shown, catalog.versions)
  }

  reached = catalog.revisions.as_of(moved.board, moment)
  report = reports.updated(engineer, moved.board, reached, found.shown, catalog.versions)
  @sessions[engineer] = moved
  report
}

fn Runner.commit(edit self, engineer: Str) -> Text {
  // What the store judges is this engineer's session.
  claim before Store.commit(_, proposal) {
    (old @sessions).get(engineer) is some(work)
      and work.proposes(old @store.catalog.versions, proposal)
      and proposal.commit.engineer == engineer
  }

  claim if succeeds { Store.commit.calls.size == 1 }
  claim if succeeds {
    @has_refusal_or_clash
      == (old @has_refusal_or_clash or Store.commit returned :unsaved(:refused(_)))
  }

  proposal = @close(engineer).into_proposal(@store.catalog, engineer)
  board = proposal.board
  match @store.commit(proposal) {
    :committed(number, revised) => {
      shifted = @sessions.filter_map((other, work) => {
        if revised.has(work.board) { reports.shifted(other, work.board) } else { none }
      })

      reports.committed(engineer, number, revised) + shifted.sorted().join("")
    }
    :unsaved(:unchanged) => reports.unchanged(engineer, board)
    :unsaved(:refused(conflicts)) => {
      @has_refusal_or_clash = true
      reports.refused(engineer, board, conflicts, @store.catalog.versions)
    }
    :unsaved(:invalid(error)) => fail error
  }
}
