// The file beside the journal that has the number of its last commit. The journal alone can't show
// that its end is gone, since what's left reads as an older store.
//
// The mark is saved once the commit is on the disk, so it may be behind, but it's never ahead. A
// store from the first release has none.
import io
import ./parts { Stamp }

pub type Unreadable {}

pub fn load(folder: Path) -> Stamp? {
  saved = io.read(path_in(folder)) catch io.Error { reason: :missing, .. } { return none }
  number = saved.trim().parse_digits(10) else fail Unreadable {}
  stamp = Stamp.of(number) else fail Unreadable {}
  stamp
}

pub fn save(folder: Path, last_commit: Stamp) { io.save(path_in(folder), "{last_commit}\n") }

fn path_in(folder: Path) -> Path { "{folder}/last-commit" }
