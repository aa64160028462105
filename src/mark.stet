// The file beside the journal that has the number of the last commit. No record is shown until it's
// saved here, because the journal can't vouch for its own end: one that has been cut short reads as
// an older store, and a line whose sync failed still reads back, but will never reach the disk.
import io
import ./journal
import ./parts { Stamp }

pub type Unreadable {}

// A store from the first release has no mark.
pub fn load(folder: Path) -> Stamp? {
  saved = io.read(path_in(folder)) catch io.Error { reason: :missing, .. } { return none }
  stamp = decode(saved) else fail Unreadable {}
  stamp
}

pub fn save(folder: Path, last_commit: Stamp) { io.save(path_in(folder), encode(last_commit)) }

fn path_in(folder: Path) -> Path { "{folder}/last-commit" }

fn encode(stamp: Stamp) -> Text {
  digits = "{stamp}"
  "{digits} {journal.checksum(digits)}\n"
}

fn decode(saved: [u8]) -> Stamp? {
  stamp = try Stamp.of(try saved.cut(' ').0.parse_digits(10))
  if saved == encode(stamp).bytes { stamp } else { none }
}
