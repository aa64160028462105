import file_details
import io
import system { FakeDisk }
import tasks
import ./parts { Link, PartsList }
import ./samples { commit_of, following, holding, pinning }

with Fs, Disk, FileInfo, FileControl = FakeDisk.new()

fn Store.put(edit self, name: Str, list: PartsList, opened_at: Stamp) -> Outcome {
  @commit(Proposal { board: name, opened_at, commit: commit_of([(name, list)]) })
}

fn two_commits() -> Store {
  var store = Store.open("db")
  expect store.put("vrm", holding("cap", 4), 0) is :committed(1, _)
  expect store.put("vrm", holding("cap", 6), 1) is :committed(2, _)
  store
}

// Writes the store in db by hand. With no `marked`, its mark is left as it is.
fn write_store(contents: [u8], marked: Stamp? = none) {
  io.make_folders("db")
  io.save("db/journal", contents)
  if marked is some(number) { mark.save("db", number) }
}

// The journal's line for a commit that gives vrm these contents, without its seal.
fn line_for(number: Stamp, list: PartsList, needs_mark: Bool) -> Text {
  journal.encode(Record { number, commit: commit_of([("vrm", list)]), needs_mark })
}

// The two lines that `two_commits` saved, with their seals.
fn saved_lines() -> (List<u8>, List<u8>) {
  saved = io.read("db/journal")
  second = (saved.find(journal.seal) else panic("there are two lines")) + 1
  (copy saved[..second], copy saved[second..])
}

test "commits survive a power cut" {
  _ = two_commits()
  Disk.restart(each(0..10))
  catalog = load("db")
  expect catalog.versions.at("vrm", 1) == holding("cap", 4)
  expect catalog.versions.at("vrm", 2) == holding("cap", 6)
}

// A round trip would still pass if the checksum or the layout changed, and saved stores wouldn't
// open.
const first_release: List<Text> = [
  `dea78899 {"number":1,"commit":{"engineer":"ann","lists":{"vrm":{"parts":{"cap":4},"links":{}}}}}`,
  `15f73322 {"number":2,"commit":{"engineer":"bob","lists":{"atlas":{"parts":{},"links":{"vrm":`
    + `{"quantity":2,"pin":1},"audio":{"quantity":3}}},"audio":{"parts":{},"links":{}}}}}`,
]

test "a journal that the first release wrote still reads the same" {
  write_store(first_release.join("\n") + "\n")
  versions = load("db").versions
  var atlas = following(["audio"], 3)
  atlas.links["vrm"] = Link { quantity: 2, pin: 1 }
  expect versions.at("vrm", 1) == holding("cap", 4) and versions.at("atlas", 2) == atlas
  expect versions.engineer(2) == "bob"
}

// An earlier build wrote this. Its second commit edits vrm and creates typo, and atlas follows
// neither.
const unfollowed_edits: List<Text> = [
  `bcd9636c {"number":1,"commit":{"engineer":"ann","lists":{"atlas":{"parts":{},"links":{"vrm":`
    + `{"quantity":1}}},"vrm":{"parts":{},"links":{}}}},"needs_mark":true}`,
  `aed209e9 {"number":2,"commit":{"engineer":"ann","lists":{"vrm":{"parts":{"cap":6},"links":{}},`
    + `"atlas":{"parts":{},"links":{"vrm":{"quantity":1,"pin":1}}},`
    + `"typo":{"parts":{},"links":{}}}},"needs_mark":true}`,
]

test "a saved commit still counts, even if its board didn't follow what it edited" {
  write_store(unfollowed_edits.join("\n") + "\n", marked: 2)
  versions = load("db").versions
  expect versions.at("atlas", 2) == pinning("vrm", 1) and versions.at("vrm", 2) == holding("cap", 6)

  var store = Store.open("db")
  expect store.put("typo", holding("led", 1), 2) is :committed(3, _)
}

test "a commit is judged against what other processes saved, and a refused one saves nothing" {
  var behind = Store.open("db")
  _ = two_commits()
  saved = io.read("db/journal")
  expect behind.put("vrm", holding("fet", 1), 0) is :unsaved(:refused(_))
  expect behind.put("vrm", following(["vrm"]), 2) is :unsaved(:invalid(:flawed(:cycle(_))))
  expect io.read("db/journal") == saved
}

test "a line that was cut short is ignored, and the next commit replaces it" {
  _ = two_commits()
  (first, second) = saved_lines()
  for size in 0..second.size {
    zeros = List.filled((first.size + size) % 3, u8(0))
    write_store(concat([first, second[..size], zeros]), marked: 1)
    var store = Store.open("db"), other = Store.open("db")
    expect store.put("vrm", holding("fet", 1), 1) is :committed(2, _)
    other.refresh()
    expect other.catalog.versions.latest("vrm") == holding("fet", 1)
  }
}

test "a whole commit past the mark is kept, and what's torn beside it is dropped" {
  store = two_commits()
  (first, second) = saved_lines()
  write_store(concat([first, each("", "x\n"), second, each("", "x", "x\ny")]), marked: 1)
  expect load("db").versions.last_commit() == 1
  expect Store.open("db").catalog == store.catalog
  expect io.read("db/journal") == first + second and mark.load("db") == 2
}

test "a store that's open carries on after another process has kept a commit" {
  var running = two_commits(), writer = Store.open("db")
  expect writer.put("fan", holding("motor", 1), 2) is :committed(3, _)
  mark.save("db", 2)
  var keeper = Store.open("db")
  expect running.put("vrm", holding("cap", 9), 2) is :committed(4, _)
  expect writer.put("fan", holding("motor", 2), 3) is :committed(5, _)
  keeper.refresh()
  expect keeper.catalog == writer.catalog and load("db") == writer.catalog
}

test "a commit past the mark is damage if it makes no sense, or another has its number" {
  _ = two_commits()
  lists: List<PartsList> = each([following(["missing"])], [holding("cap", 8), holding("cap", 9)])
  for list in lists {
    io.append_lines("db/journal", line_for(3, list, needs_mark: true) + "\n")
  }

  saved = io.read("db/journal")
  expect Store.open("db") fails Damage.unreadable(3)
  expect io.read("db/journal") == saved and mark.load("db") == 2
}

test "a write that a power cut left with stray bytes in it doesn't lock the store" {
  _ = two_commits()
  record = line_for(3, holding("cap", 9), needs_mark: false)
  torn = each("{record[..20]}old\nbytes{record[29..]}", "{record}x")
  write_store(concat([io.read("db/journal"), torn]))
  expect load("db").versions.last_commit() == 2

  var store = Store.open("db")
  expect store.put("vrm", holding("fet", 1), 2) is :committed(3, _)
  expect load("db").versions.at("vrm", 3) == holding("fet", 1)
}

test "whatever a power cut leaves of a commit, the store carries on" {
  var store = two_commits()
  list = holding("x".repeat(each(1, 2000)), 1)
  Disk.garbles_torn_writes = true
  changes = each(0..=16)
  Disk.power_loss_after = changes
  is_reported = (store.put("vrm", list, 2) is :committed(3, _)) catch io.Error(_) { false }
  expect is_reported or changes < 16  // So the cuts cover the whole commit.
  Disk.restart(each(0..20))

  var reopened = Store.open("db")
  last = reopened.catalog.versions.last_commit()
  expect last == 3 or (last == 2 and not is_reported)
  expect reopened.put("fan", holding("motor", 1), last) is :committed(_, _)
  versions = load("db").versions
  expect versions.at("vrm", 2) == holding("cap", 6) and versions.last_commit() == last + 1
  expect versions.latest("vrm") == if last == 3 { list } else { holding("cap", 6) }
}

test "a revision that's shown after a failed sync survives a power cut" {
  var store = two_commits()
  Disk.failing_changes = [each(1..=3), 0]  // The sync fails, and so does taking the write back.
  expect store.put("vrm", holding("cap", 9), 2) fails io.Error { .. }
  Disk.failing_changes = []
  shown = load("db").versions.last_commit()
  Disk.restart(0)
  expect load("db").versions.last_commit() == shown
}

// A third commit that takes the journal to this size.
fn filling_journal_to(size: Size) -> PartsList {
  var trial = Store.open("trial")
  _ = trial.put("vrm", holding("", 1), 0)
  holding("x".repeat(size - io.read("db/journal").size - io.read("trial/journal").size), 1)
}

test "whichever two changes fail, nothing that's then shown or committed is lost" {
  var store = two_commits()

  // A failed sync loses whole blocks of 4,096 bytes, so it matters where the commit ends.
  list = filling_journal_to(each(1000, 4096, 4097))
  changes = each(0..=12)
  Disk.failing_changes = [changes, each(0..3)]
  is_reported = (store.put("vrm", list, 2) is :committed(3, _)) catch io.Error(_) { false }
  expect is_reported or changes < 12  // So the failures cover the whole commit.
  Disk.failing_changes = []

  if each(false, true) {
    var next = Store.open("db")
    expect next.put("fan", holding("motor", 1), 2) is :committed(_, _)
  }

  shown = load("db")
  expect not is_reported or shown.versions.latest("vrm") == list
  Disk.restart(each(0..3))
  expect load("db") == shown
}

test "a flipped bit anywhere is reported, even in the last commit" {
  _ = two_commits()
  saved = io.read("db/journal")
  if each(false, true) { io.remove("db/last-commit") }
  bit = u8(1) << each(0..8)
  for at in 0..saved.size {
    var damaged = copy saved
    damaged[at] ^= bit
    write_store(damaged)
    expect load("db") fails Damage.unreadable(_)
  }
}

type Harm = cut_off | fill(u8) | replace(count: u8, List<u8>)

fn Harm.done_to(self, saved: [u8], at: Size) -> List<u8> {
  rest = saved[at..]
  match self {
    :cut_off => copy saved[..at]
    :fill(byte) => concat([saved[..at], List.filled(rest.size, byte)])
    :replace(count, bytes) => concat([saved[..at], bytes, rest[min(Int(count), rest.size)..]])
  }
}

test "any harm to what was committed is reported, and is left as it is" (harm: Harm, place: Size) {
  _ = two_commits()
  saved = io.read("db/journal")
  damaged = harm.done_to(saved, place % saved.size)
  if damaged.starts_with(saved) { return }

  write_store(damaged)
  expect load("db") fails Damage.unreadable(_)
  expect Store.open("db") fails Damage.unreadable(_)
  expect io.read("db/journal") == damaged
}

test "a line that's out of place or makes no sense is damage, whatever its checksum" {
  _ = two_commits()
  (number, list): (Stamp, PartsList) =
    each((2, holding("cap", 6)), (4, holding("cap", 6)), (3, following(["missing"])))
  io.append_lines("db/journal", line_for(number, list, needs_mark: false) + "\n")
  expect Store.open("db") fails Damage.unreadable(3)
}

test "a journal that's replaced under an open store isn't added to" {
  var store = two_commits()
  write_store("")
  expect store.put("vrm", holding("fet", 1), 2) fails Damage.rewritten
}

test "a file that only has the journal's name is left alone" {
  write_store("Dear diary")
  expect Store.open("db") fails Damage.unreadable(1)
  expect io.read_text("db/journal") == "Dear diary" and io.list_names("db").size == 1
}

test "a journal that was removed isn't begun again" {
  _ = two_commits()
  io.remove("db/journal")
  expect Store.open("db") fails Damage.unreadable(1)
}

test "the first release's commits count, though it saves no mark" {
  saved = first_release.join("\n") + "\n"
  write_store(saved + each("", "dea78899 "), marked: each(none, 0, 1))
  expect load("db").versions.last_commit() == 2

  var store = Store.open("db")
  expect io.read_text("db/journal") == saved and io.read_text("db/last-commit") == "2 83a56a17\n"
  expect store.put("vrm", holding("cap", 9), 2) is :committed(3, _)
  expect load("db") == store.catalog
}

test "a store whose mark was removed is read as far as its journal goes" {
  store = two_commits()
  io.remove("db/last-commit")
  expect load("db") == store.catalog and Store.open("db").catalog == store.catalog
  expect mark.load("db") == 2
}

test "what's past the mark isn't dropped, if there's a commit after it" {
  _ = two_commits()
  write_store(concat([each("", "x", "x\n"), io.read("db/journal")]), marked: 0)
  expect Store.open("db") fails Damage.unreadable(1)
}

table Place | folder: Str {
  original  | "db"
  linked    | "copy"
}

type Mishap = commit(Place) | run(Place) | restore_mark(Place) | tear(Place)

test "however the mark falls behind, no run erases a reported commit" (mishaps: [Mishap; 8]) {
  _ = two_commits()
  io.make_folders("copy")
  for name in io.list_names("db") { file_details.make_hard_link("db/{name}", "copy/{name}") }

  var reported = List<(Place, Text)>()
  for i, mishap in mishaps {
    match mishap {
      :restore_mark(place) => {
        mark.save("./{place.folder}", max((mark.load("./{place.folder}") else 0) - 1, 0))
      }
      :tear(place) => {
        file = io.open_to_write("./{place.folder}/journal")
        file.write_at(file.size(), "dea78899 ")
      }
      :run(place) | :commit(place) => {
        folder: Path = "./{place.folder}"
        saved = io.read("{folder}/journal")
        last = saved.count(byte => byte == journal.seal)
        if last > (mark.load(folder) else 0) + 1 {
          expect Store.open(folder) fails Damage.unreadable(_)
          expect io.read("{folder}/journal") == saved
        } else {
          var store = Store.open(folder)
          expect store.catalog.versions.last_commit() == last and load(folder) == store.catalog
          if mishap is :commit(_) {
            expect store.put("vrm", holding("part-{i}", 1), last) is :committed(_, _)
            reported.push((place, "part-{i}"))
          }
        }
      }
    }

    for (place, part) in reported { expect io.read("./{place.folder}/journal").contains(part) }
  }
}

test "whatever fails as a commit past the mark is kept, a later run still has it" {
  store = two_commits()
  mark.save("db", 1)
  changes = each(0..=24)
  if each(true, false) {
    Disk.power_loss_after = changes
  } else {
    Disk.failing_changes = [changes, each(0..3)]
  }

  is_open = (Store.open("db").catalog == store.catalog) catch io.Error(_) { false }
  expect is_open or changes < 24  // So the faults cover the whole of it.
  Disk.failing_changes = []
  Disk.restart(each(0..5))
  expect not is_open or load("db") == store.catalog
  expect Store.open("db").catalog == store.catalog
}

test "a whole commit whose sync failed survives a power cut, once a run has shown it" {
  var running = two_commits()
  list = filling_journal_to(each(1000, 4096, 4097, 10_000))

  // Its writer is killed before it can take the line back.
  file = io.open_to_write("db/journal")
  file.write_at(file.size(), line_for(3, list, needs_mark: true) + "\n")
  Disk.failing_syncs = 1
  expect file.sync() fails io.Error { .. }

  if each(true, false) { mark.save("db", 1) } else { _ = Store.open("db") }
  running.refresh()
  expect running.catalog.versions.at("vrm", 3) == list
  Disk.restart(each(0..5))
  expect load("db") == running.catalog
}

test "a mark that can't be read is reported" {
  _ = two_commits()
  io.save("db/last-commit", each("", "two", "-1", "9223372036854775807", "1 83a56a17\n"))
  expect load("db") fails Damage.unreadable_mark
  expect Store.open("db") fails Damage.unreadable_mark
}

test "a new store opens after a kill as its mark was saved, and then a power cut" {
  write_store("", marked: 0)
  io.rename("db/last-commit", "db/next")
  io.rename("db/next", "db/last-commit", durable: false)

  var store = Store.open("db")
  Disk.power_loss_after = 1
  expect store.put("vrm", holding("cap", 4), 0) fails io.Error { .. }
  Disk.restart(each(0..20))
  expect load("db").versions.last_commit() == 0
}

// Holds the journal as a command does while it reads, for a time that tests can see.
fn read_slowly(time: Duration) {
  file = io.open("db/journal")
  file.lock(shared: true)
  _ = tasks.sleep(time)
}

type Need = start | catch_up | commit

test "a writer waits for a reader that had begun, and later readers wait for it" (
  need: Need,
  arrivals: [u8; 3],
) {
  var store = two_commits()
  began = Clock.monotonic()
  (wait, _, waits) = tasks.all(
    () => {
      _ = tasks.sleep(10ms)
      match need {
        :start => _ = Store.open("db")
        :catch_up => store.refresh()
        :commit => expect store.put("vrm", holding("cap", 9), 2) is :committed(3, _)
      }

      Clock.monotonic() - began
    },
    () => read_slowly(500ms),
    () => tasks.map(arrivals, arrival => {
      _ = tasks.sleep(20ms + Duration.from_ms(arrival))
      expect load("db").versions.last_commit() == if need is :commit { 3 } else { 2 }
      Clock.monotonic() - began
    }),
  )

  expect 500ms <= wait < 600ms
  expect waits.all(later => 500ms <= later < 600ms)
}
