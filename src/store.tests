// What the tests in store/ share. Each works on the folder db of a fake disk.
import ./parts { PartsList }
import ./samples { commit_of, holding }

pub fn put(edit store: Store, name: Str, list: PartsList, opened_at: Stamp) -> Outcome {
  store.commit(Proposal { board: name, opened_at, commit: commit_of([(name, list)]) })
}

pub fn two_commits() -> Store {
  var store = Store.open("db")
  expect put(edit store, "vrm", holding("cap", 4), 0) is :committed(1, _)
  expect put(edit store, "vrm", holding("cap", 6), 1) is :committed(2, _)
  store
}

// A third commit that takes the journal to this size.
pub fn filling_journal_to(size: Size) -> PartsList {
  var trial = Store.open("trial")
  _ = put(edit trial, "vrm", holding("", 1), 0)
  holding("x".repeat(size - io.read("db/journal").size - io.read("trial/journal").size), 1)
}

// Writes the store in db by hand. With no `marked`, its mark is left as it is.
pub fn write_store(contents: [u8], marked: Stamp? = none) {
  io.make_folders("db")
  io.save("db/journal", contents)
  if marked is some(number) { mark.save("db", number) }
}

// The journal's line for a commit that gives vrm these contents, without its seal.
pub fn line_for(number: Stamp, list: PartsList, needs_mark: Bool) -> Text {
  journal.encode(Record { number, commit: commit_of([("vrm", list)]), needs_mark })
}

// The two lines that `two_commits` saved, with their seals.
pub fn saved_lines() -> (List<u8>, List<u8>) {
  saved = io.read("db/journal")
  second = (saved.find(journal.seal) else panic("there are two lines")) + 1
  (copy saved[..second], copy saved[second..])
}
