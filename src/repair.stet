// Puts a store's files right after a crash, so that the journal holds only whole commits and the
// mark counts them all. Only a writer does this, during its turn and with the gate shut.
import io
import ./journal
import ./mark
import ./parts { Stamp }
import ./recovery { Ending }

// `last` is the last commit, counting one that's in the remainder. Returns the turn to go on with.
pub fn mend(
  folder: Path,
  take turn: io.Appender,
  ending: Ending,
  marked: Stamp?,
  last: Stamp,
) -> io.Appender {
  if marked is some(number) and number < last {
    rewrite_journal(folder, turn.file, ending)

    // The gate is still shut, so nobody else has had the new file.
    turn = io.open_appender(journal.path_in(folder))
  } else if ending.remainder is :torn {
    // If these bytes stayed under our bookmark, another process would seem to rewrite the journal
    // by replacing them.
    turn.cut_to(ending.start)
  }

  if marked != last { mark.save(folder, last) }
  turn
}

// Replaces the journal with a copy of its whole commits. One that's past the mark may not be on the
// disk: a line whose sync failed still reads back, and neither another sync nor writing over it
// will save it. Cutting it off to add it again could lose a commit that was reported.
fn rewrite_journal(folder: Path, file: io.File, ending: Ending) {
  io.save_with(journal.path_in(folder), add => {
    file.read_with(max_bytes: ending.start, chunk => add(chunk))
    if ending.remainder is :whole_commit(line) { add(concat([line, [journal.seal]])) }
  })
}
