// Tells a journal's commits from what a crash left after them, and both from damage. Every line up
// to the mark has to be a commit. Whatever follows them is the remainder.
import ./journal
import ./parts { Stamp }

pub type Remainder =
  | nothing
  // Part of a commit that never finished. After a power cut, that can be any bytes, even seals.
  // Readers skip it, and a writer cuts it off.
  | torn
  // The whole of the next commit, perhaps among torn bytes. A crash may have left it, or it was
  // reported before the mark was set back. Readers leave it out, and a writer keeps it.
  | whole_commit(line: List<u8>)

// `start` is where the replayed commits end in the journal, and the remainder begins.
pub data Ending { start: Size, remainder: Remainder }

// Damage stops every command, and is never repaired.
pub type Damage =
  | unreadable(commit: Int)
  | unreadable_mark
  | rewritten  // Something else changed what this process had already read.

// Where the last commit that was replayed stands against the mark.
pub type Standing =
  | short_of_mark
  | at_mark
  | unmarked  // There's no mark, or the replay is already past it.

pub fn standing(last: Stamp, marked: Stamp?) -> Standing {
  number = marked else return :unmarked
  if last < number { :short_of_mark } else if last == number { :at_mark } else { :unmarked }
}

// Whether a sealed line is to be replayed. Any other is added to the remainder.
pub fn is_commit(line: [u8], place: Standing, so_far: Remainder) -> Bool {
  so_far is :nothing and (place is not :at_mark or is_from_first_release(line))
}

// Takes in a sealed line past the mark. The only record that can be there is commit `next`, once.
pub fn Remainder.add_line(edit self, line: [u8], next: Stamp) {
  record = journal.decode(line) else return @add_torn_bytes()
  is_next = record.needs_mark and record.number == next
  if not is_next or self is :whole_commit(_) { fail Damage.unreadable(next) }

  self = :whole_commit(line)
}

// Takes in what follows the last seal, unless a commit would be lost by ending there.
pub fn Remainder.add_tail(edit self, tail: [u8], place: Standing, next: Stamp) {
  can_end = match place {
    :short_of_mark => false
    :at_mark => true
    :unmarked => can_end_unmarked(tail, next)
  }

  if not can_end { fail Damage.unreadable(next) }
  if not tail.is_empty() { @add_torn_bytes() }
}

fn Remainder.add_torn_bytes(edit self) {
  if self is :nothing { self = :torn }
}

// The rest of this file allows for the first release, which saved no mark. Its records were
// committed by their seals, so they count wherever the mark is. A store whose mark has been removed
// is read as one of its stores.

fn is_from_first_release(line: [u8]) -> Bool {
  journal.decode(line) is some(record) and not record.needs_mark
}

fn can_end_unmarked(tail: [u8], next: Stamp) -> Bool {
  // With no mark and no commit, nothing shows that this file is a store's journal at all.
  if next == 1 { tail.is_empty() } else { is_unfinished(tail) }
}

// Whether a crash can have left this after the last seal. A seal that didn't reach the disk is
// taken to be missing or zero, so a whole record followed by any other byte is a commit with a
// damaged seal.
fn is_unfinished(tail: [u8]) -> Bool {
  last = tail.last() else return true
  last == 0 or journal.decode(tail[..tail.size - 1]) is none
}
