// The storage engine: a catalog in memory, kept in step with a journal that several processes may
// share. A process holds the journal's lock only while it catches up or commits, never while an
// engineer edits.
import io
import ./catalog { Catalog }
import ./conflicts { Conflict }
import ./integrity
import ./journal { Record }
import ./parts { Proposal, Stamp }

pub type Store {
  pub readonly catalog: Catalog,
  path: Path,
  end: Size = 0,  // where the catalog's last commit ends in the journal
  bookmark: io.Bookmark? = none,
}

pub type Outcome =
  | committed(number: Stamp, revised: Set<Text>)
  | unchanged  // The review still stands, and there was nothing to save.
  | refused(List<Conflict>)
  | invalid(integrity.Flaw)

pub type Damage =
  | unreadable(commit: Int)
  | rewritten  // Something else changed what this process had already read.

// Reads what has been committed, and changes nothing.
pub fn load(folder: Path) -> Catalog {
  var store = Store.unread(folder)
  file = io.open(store.path)
  file.lock(shared: true)
  store.read_new_commits(file)
  take store.catalog
}

// Opens a store to commit to, and creates it if it's missing.
pub fn Store.open(folder: Path) -> Store {
  io.make_folders(folder)
  var store = Store.unread(folder)
  store.refresh()
  store
}

// Takes in what other processes have committed.
pub fn Store.refresh(edit self) { @bookmark = @take_turn().into_bookmark() }

// After a failure, the store has to be opened again.
pub fn Store.commit(edit self, take proposal: Proposal) -> Outcome {
  var turn = @take_turn()
  outcome = @decide(edit turn, proposal)
  @bookmark = turn.into_bookmark()
  outcome
}

fn Store.unread(folder: Path) -> Store { Store { catalog: Catalog(), path: "{folder}/journal" } }

fn Store.decide(edit self, edit turn: io.Appender, take proposal: Proposal) -> Outcome {
  spec is_stale = conflicts.is_stale(old @catalog, old proposal)
  claim if succeeds { (result is :refused(_)) == is_stale }
  claim if is_stale {
    io.Appender.add never called and identical(@catalog, old @catalog)
  }

  // A commit is only reported once all that was written has been synced.
  claim if succeeds and result is :committed(_, _) {
    turn.synced_size == turn.size and turn.size > old turn.size
  }

  if conflicts.is_stale(@catalog, proposal) {
    return :refused(conflicts.explain(@catalog, proposal))
  }

  if proposal.commit.lists.is_empty() { return :unchanged }
  integrity.check(@catalog, proposal.commit) catch flaw { return :invalid(flaw) }

  number = @next_number()
  record = Record { number, commit: proposal.commit }
  append(edit turn, record)
  @end = turn.size
  :committed(number, @catalog.add(record.commit))
}

fn append(edit turn: io.Appender, record: Record) {
  turn.add(journal.encode(record))
  turn.sync()
  turn.add([journal.seal])
  turn.sync()
}

// Locks the journal, and catches up with it.
fn Store.take_turn(edit self) -> io.Appender {
  var turn = io.open_appender(@path, @bookmark.take())
  if turn.change is :other and @end > 0 { fail Damage.rewritten }
  @read_new_commits(turn.file)

  // A crash may have left an unsealed line. If that stayed under our bookmark, another process
  // would seem to rewrite the journal by replacing it.
  if turn.size > @end { turn.cut_to(@end) }
  turn
}

fn Store.read_new_commits(edit self, file: io.File) {
  start = @end
  var line = List<u8>()
  file.read_with(at: start, chunk => {
    var rest = chunk
    while rest.cut(journal.seal) is (ending, some(after)) {
      line.extend(ending)
      @replay(line)
      line.clear()
      rest = after
    }

    line.extend(rest)
  })

  if not journal.is_unfinished(line) { fail Damage.unreadable(@next_number()) }

  // A writer may have been killed before its last sync. A revision mustn't be shown, or built on,
  // while a power cut could still take it back.
  if @end > start { file.sync() }
}

fn Store.replay(edit self, line: [u8]) {
  damage = Damage.unreadable(@next_number())
  record = journal.decode(line) else fail damage
  if record.number != @next_number() { fail damage }
  integrity.check(@catalog, record.commit) catch _ { fail damage }

  @catalog.add(record.commit)
  @end += line.size + 1
}

fn Store.next_number(self) -> Stamp { @catalog.versions.last_commit() + 1 }
