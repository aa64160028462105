// How processes take turns with a store's journal. Readers share its lock, and a writer has it
// alone.
//
// Waiters for a lock aren't served in order, so readers that overlap could keep a writer out for
// good. The folder's lock is a gate in front of the journal's. Readers share it and pass straight
// through, and a writer shuts it while it waits for those that are already past.
import io
import ./journal

// A writer does this before it asks for its turn with the journal.
pub fn shut_gate(folder: Path) -> io.Lock { io.lock("{folder}/") }

// Opens the journal, which stays locked until the caller unlocks or drops it.
pub fn open_to_read(folder: Path) -> io.File {
  path = journal.path_in(folder)

  // A store that's missing is reported by its journal, whether or not its folder is there.
  _gate = io.lock("{folder}/", shared: true) catch e { fail io.error(path, e.reason) }
  file = io.open(path)
  file.lock(shared: true)
  file
}

// Waits for a writer's turn, and opens the gate again as soon as it has that.
pub fn wait_for_turn(folder: Path) -> io.Appender {
  _gate = shut_gate(folder)
  io.open_appender(journal.path_in(folder))
}
