// The storage engine: a catalog in memory, kept in step with a journal that several processes may
// share. A process holds the journal's lock only while it catches up or commits, never while an
// engineer edits.
//
// This module puts four others in order. locks.stet takes turns, recovery.stet tells commits from
// what a crash left, repair.stet puts the files right, and judge.stet decides on a proposal.
import io
import ./catalog { Catalog }
import ./guarantees
import ./integrity
import ./journal { Record }
import ./judge
import ./locks
import ./mark
import ./parts { Stamp }
import ./proposal { Proposal }
import ./recovery { Damage, Ending, Remainder, Standing }
import ./repair

pub type Store {
  pub readonly catalog: Catalog,
  folder: Path,
  end: Size = 0,  // where the catalog's last commit ends in the journal
  bookmark: io.Bookmark? = none,
  marked: Stamp? = none,  // the mark, as it was last read or saved
}
  // Neither committing nor catching up with other processes changes the past.
  claim every method { @catalog.extends(old @catalog) }

pub type Outcome = committed(number: Stamp, revised: Set<Text>) | unsaved(judge.Reason)

// The store's files as they were between two commits: the mark, and the journal's bytes that
// haven't been replayed.
data Reading { marked: Stamp?, chunks: List<List<u8>> }

// Reads what has been committed, and changes nothing.
pub fn load(folder: Path) -> Catalog {
  // A replay takes most of a command's time, so nobody is kept waiting for it.
  claim before Store.replay(_, _) { io.File.unlock returned _ }
  claim if succeeds {
    last mark.load returned saved and (saved else 0) <= result.versions.last_commit()
  }

  var store = Store.unread(folder)
  file = locks.open_to_read(folder)
  reading = store.read_files(file)
  file.unlock()
  store.replay_commits(reading)
  take store.catalog
}

// Opens a store to commit to, and creates it if it's missing.
pub fn Store.open(folder: Path) -> Store {
  // As in `load`, nobody is kept waiting for the replay, since a script may only be reading too.
  claim before Store.replay(_, _) { io.Appender.into_bookmark returned _ }

  io.make_folders(folder)
  var store = Store.unread(folder)
  turn = locks.wait_for_turn(folder)
  reading = store.read_files(turn.file)
  store.bookmark = turn.into_bookmark()
  ending = store.replay_commits(reading)

  // The bookmark covers the remainder too, so another process's repair would look like a rewritten
  // journal. In that rare case we drop it and start over, which reads and repairs in one turn.
  if ending.remainder is not :nothing { store = Store.unread(folder) }
  store.refresh()
  store
}

// Takes in what other processes have committed.
pub fn Store.refresh(edit self) { @bookmark = @take_turn().into_bookmark() }

// After a failure, the store has to be opened again.
pub fn Store.commit(edit self, take proposal: Proposal) -> Outcome {
  // This proposal is judged once, against the catalog as it is after catching up with the journal.
  claim before judge.reason_not_to_save(catalog, judged) {
    identical(judged, proposal)
      and not judge.reason_not_to_save called
      and any Store.take_turn(store) returned _ { identical(store.catalog, catalog) }
  }

  // It's saved just if there's no reason not to. Otherwise that reason is returned, and neither the
  // journal nor the catalog gains anything.
  claim before Store.save(_, _, saved) {
    identical(saved, proposal)
      and last judge.reason_not_to_save returned none
      and not Store.save called
  }

  claim if succeeds and result is :committed(_, _) {
    any Store.save(store, _, _) returned outcome {
      identical(outcome, result) and identical(store.catalog, @catalog)
    }
  }

  claim if succeeds and result is :unsaved(reason) {
    io.Appender.add never called and any judge.reason_not_to_save(catalog, _) returned found {
      identical(found, some(reason)) and identical(catalog, @catalog)
    }
  }

  var turn = @take_turn()
  outcome: Outcome = match judge.reason_not_to_save(@catalog, proposal) {
    some(reason) => :unsaved(reason)
    none => @save(edit turn, proposal)
  }

  @bookmark = turn.into_bookmark()
  outcome
}

fn Store.unread(folder: Path) -> Store { Store { catalog: Catalog(), folder } }

fn Store.save(edit self, edit turn: io.Appender, take proposal: Proposal) -> Outcome {
  proved require judge.is_acceptable(@catalog, proposal)

  claim if succeeds {
    result is :committed(_, _) and guarantees.is_rid_of_replaced(@catalog, proposal)
  }

  // The catalog and the journal both gain the proposal's commit, and nothing else.
  claim if succeeds and result is :committed(number, revised) {
    @catalog.versions.adds(proposal.commit, old @catalog.versions)
      and number == @catalog.versions.last_commit()
      and (every name: Text { revised.has(name) == @catalog.revisions.lists(name, number) })
      and any journal.encode(record) returned line {
        record.number == number
          and identical(record.commit, proposal.commit)
          and turn.added == old turn.added + line.bytes + [journal.seal]
      }
  }

  // It changes or creates no list but those that its board then reaches through unpinned links.
  claim if succeeds and result is :committed(number, _) {
    every name, _ in proposal.commit.lists {
      @catalog.versions.reaches(proposal.board, name, number)
    }
  }

  // A commit is only reported once all that was written has been synced.
  claim if succeeds and result is :committed(_, _) {
    turn.synced_size == turn.size and turn.size > old turn.size and @end == turn.size
  }

  // Readers show a commit once the mark counts it, so the mark is saved after the sync, and before
  // the report. If we stop in between, the next writer finds the whole line and keeps it.
  claim before io.Appender.add(_, _) { not io.Appender.sync called }
  claim before mark.save(_, _) { io.Appender.sync returned _ }
  claim if succeeds and result is :committed(number, _) { mark.save(_, number) returned _ }

  number = @next_number()
  record = Record { number, commit: proposal.commit, needs_mark: true }
  turn.add(journal.encode(record))
  turn.add([journal.seal])
  turn.sync()
  mark.save(@folder, number)
  @marked = number
  @end = turn.size
  revised = @catalog.add(record.commit)
  proof guarantees.no_replaced_part_is_committed(old @catalog, old proposal, @catalog)
  prove every name, _ in (old proposal).commit.lists {
    @catalog.versions.reaches((old proposal).board, name, number)
  } by {
    guarantees.a_followed_list_is_reached(old @catalog, old proposal, @catalog.versions, name)
  }

  :committed(number, revised)
}

// Locks the journal, catches up with it, and repairs whatever a crash left.
fn Store.take_turn(edit self) -> io.Appender {
  // Only what follows the replayed commits is cut off, and only if no damage and no whole commit
  // was found there.
  claim before io.Appender.cut_to(_, size) {
    last Store.replay_commits returned ending and size == ending.start and ending.remainder is :torn
  }

  // The journal is judged against the mark as it's saved now.
  claim before Store.replay_commits(_, reading) {
    last mark.load returned saved and saved == reading.marked
  }

  claim if succeeds { Store.replay_commits returned _ }

  // A mark that has fallen behind only moves once the commits past it have been saved afresh.
  claim before mark.save(_, _) {
    last mark.load returned saved and (saved is none or io.save_with returned _)
  }

  _gate = locks.shut_gate(@folder)
  turn = io.open_appender(journal.path_in(@folder), @bookmark.take())
  if turn.change is :other and @end > 0 { fail Damage.rewritten }

  ending = @replay_commits(@read_files(turn.file))
  if ending.remainder is :whole_commit(line) { @replay(line) }

  last = @catalog.versions.last_commit()
  mended = repair.mend(@folder, turn, ending, @marked, last)
  @marked = last
  mended
}

// The caller holds the journal's lock.
fn Store.read_files(self, file: io.File) -> Reading {
  claim if succeeds { last mark.load returned saved and saved == result.marked }

  marked = mark.load(@folder) catch mark.Unreadable(_) { fail Damage.unreadable_mark }
  var chunks = List<List<u8>>()
  file.read_with(at: @end, chunk => chunks.push(copy chunk))

  // A writer may have been killed before its last sync. A revision mustn't be shown, or built on,
  // while a power cut could still take it back.
  if not chunks.is_empty() { file.sync() }
  if marked != @marked { io.sync(@folder) }
  Reading { marked, chunks }
}

// Replays each line that's a commit, and returns what follows the last of them.
fn Store.replay_commits(edit self, take reading: Reading) -> ignorable Ending {
  // A journal is only accepted if it has every commit that the mark counts.
  claim if succeeds {
    result.start == @end
      and @marked == reading.marked
      and (reading.marked else 0) <= @catalog.versions.last_commit()
  }

  claim if succeeds and result.remainder is :whole_commit(_) {
    @marked == @catalog.versions.last_commit()
  }

  @marked = reading.marked
  var line = List<u8>(), remainder = Remainder.nothing
  for chunk in take reading.chunks {
    invariant @catalog.extends(old @catalog)
    invariant remainder is :nothing or @standing() is :at_mark

    var rest = chunk[..]
    while rest.cut(journal.seal) is (piece, some(after)) {
      invariant @catalog.extends(old @catalog)
      invariant remainder is :nothing or @standing() is :at_mark

      line.extend(piece)
      if recovery.is_commit(line, @standing(), remainder) {
        @replay(line)
      } else {
        remainder.add_line(line, @next_number())
      }

      line.clear()
      rest = after
    }

    line.extend(rest)
  }

  remainder.add_tail(line, @standing(), @next_number())
  Ending { start: @end, remainder }
}

fn Store.replay(edit self, line: [u8]) {
  claim if fails { identical(@catalog, old @catalog) }
  claim if succeeds {
    journal.decode(line) is some(record)
      and record.number == @catalog.versions.last_commit()
      and @catalog.versions.adds(record.commit, old @catalog.versions)
      and @end == old @end + line.size + 1
  }

  damage = Damage.unreadable(@next_number())
  record = journal.decode(line) else fail damage
  if record.number != @next_number() { fail damage }
  integrity.check(@catalog, record.commit) catch _ { fail damage }

  @catalog.add(record.commit)
  @end += line.size + 1
}

fn Store.next_number(self) -> Stamp { @catalog.versions.last_commit() + 1 }

fn Store.standing(self) -> Standing { recovery.standing(@catalog.versions.last_commit(), @marked) }
