// What a kill, a power cut or a failing disk can leave, and how the store carries on.
import file_details
import io
import system { FakeDisk }
import ../journal
import ../mark
import ../recovery { Damage }
import ../samples { holding }
import ../store {
  Store, filling_journal_to, line_for, load, put, saved_lines, two_commits, write_store,
}

with Fs, Disk, FileInfo, FileControl = FakeDisk.new()

test "commits survive a power cut" {
  _ = two_commits()
  Disk.restart(each(0..10))
  catalog = load("db")
  expect catalog.versions.at("vrm", 1) == holding("cap", 4)
  expect catalog.versions.at("vrm", 2) == holding("cap", 6)
}

test "a line that was cut short is ignored, and the next commit replaces it" {
  _ = two_commits()
  (first, second) = saved_lines()
  for size in 0..second.size {
    zeros = List.filled((first.size + size) % 3, u8(0))
    write_store(concat([first, second[..size], zeros]), marked: 1)
    var store = Store.open("db"), other = Store.open("db")
    expect put(edit store, "vrm", holding("fet", 1), 1) is :committed(2, _)
    other.refresh()
    expect other.catalog.versions.latest("vrm") == holding("fet", 1)
  }
}

test "a write that a power cut left with stray bytes in it doesn't lock the store" {
  _ = two_commits()
  record = line_for(3, holding("cap", 9), needs_mark: false)
  torn = each("{record[..20]}old\nbytes{record[29..]}", "{record}x")
  write_store(concat([io.read("db/journal"), torn]))
  expect load("db").versions.last_commit() == 2

  var store = Store.open("db")
  expect put(edit store, "vrm", holding("fet", 1), 2) is :committed(3, _)
  expect load("db").versions.at("vrm", 3) == holding("fet", 1)
}

test "whatever a power cut leaves of a commit, the store carries on" {
  var store = two_commits()
  list = holding("x".repeat(each(1, 2000)), 1)
  Disk.garbles_torn_writes = true
  changes = each(0..=16)
  Disk.power_loss_after = changes
  is_reported = (put(edit store, "vrm", list, 2) is :committed(3, _)) catch io.Error(_) { false }
  expect is_reported or changes < 16  // So the cuts cover the whole commit.
  Disk.restart(each(0..20))

  var reopened = Store.open("db")
  last = reopened.catalog.versions.last_commit()
  expect last == 3 or (last == 2 and not is_reported)
  expect put(edit reopened, "fan", holding("motor", 1), last) is :committed(_, _)
  versions = load("db").versions
  expect versions.at("vrm", 2) == holding("cap", 6) and versions.last_commit() == last + 1
  expect versions.latest("vrm") == if last == 3 { list } else { holding("cap", 6) }
}

test "a revision that's shown after a failed sync survives a power cut" {
  var store = two_commits()
  Disk.failing_changes = [each(1..=3), 0]  // The sync fails, and so does taking the write back.
  expect put(edit store, "vrm", holding("cap", 9), 2) fails io.Error { .. }
  Disk.failing_changes = []
  shown = load("db").versions.last_commit()
  Disk.restart(0)
  expect load("db").versions.last_commit() == shown
}

test "whichever two changes fail, nothing that's then shown or committed is lost" {
  var store = two_commits()

  // A failed sync loses whole blocks of 4,096 bytes, so it matters where the commit ends.
  list = filling_journal_to(each(1000, 4096, 4097))
  changes = each(0..=12)
  Disk.failing_changes = [changes, each(0..3)]
  is_reported = (put(edit store, "vrm", list, 2) is :committed(3, _)) catch io.Error(_) { false }
  expect is_reported or changes < 12  // So the failures cover the whole commit.
  Disk.failing_changes = []

  if each(false, true) {
    var next = Store.open("db")
    expect put(edit next, "fan", holding("motor", 1), 2) is :committed(_, _)
  }

  shown = load("db")
  expect not is_reported or shown.versions.latest("vrm") == list
  Disk.restart(each(0..3))
  expect load("db") == shown
}

test "a new store opens after a kill as its mark was saved, and then a power cut" {
  write_store("", marked: 0)
  io.rename("db/last-commit", "db/next")
  io.rename("db/next", "db/last-commit", durable: false)

  var store = Store.open("db")
  Disk.power_loss_after = 1
  expect put(edit store, "vrm", holding("cap", 4), 0) fails io.Error { .. }
  Disk.restart(each(0..20))
  expect load("db").versions.last_commit() == 0
}

// A whole commit that's past the mark.

test "a whole commit past the mark is kept, and what's torn beside it is dropped" {
  store = two_commits()
  (first, second) = saved_lines()
  write_store(concat([first, each("", "x\n"), second, each("", "x", "x\ny")]), marked: 1)
  expect load("db").versions.last_commit() == 1
  expect Store.open("db").catalog == store.catalog
  expect io.read("db/journal") == first + second and mark.load("db") == 2
}

test "a store that's open carries on after another process has kept a commit" {
  var running = two_commits(), writer = Store.open("db")
  expect put(edit writer, "fan", holding("motor", 1), 2) is :committed(3, _)
  mark.save("db", 2)
  var keeper = Store.open("db")
  expect put(edit running, "vrm", holding("cap", 9), 2) is :committed(4, _)
  expect put(edit writer, "fan", holding("motor", 2), 3) is :committed(5, _)
  keeper.refresh()
  expect keeper.catalog == writer.catalog and load("db") == writer.catalog
}

test "whatever fails as a commit past the mark is kept, a later run still has it" {
  store = two_commits()
  mark.save("db", 1)
  changes = each(0..=24)
  if each(true, false) {
    Disk.power_loss_after = changes
  } else {
    Disk.failing_changes = [changes, each(0..3)]
  }

  is_open = (Store.open("db").catalog == store.catalog) catch io.Error(_) { false }
  expect is_open or changes < 24  // So the faults cover the whole of it.
  Disk.failing_changes = []
  Disk.restart(each(0..5))
  expect not is_open or load("db") == store.catalog
  expect Store.open("db").catalog == store.catalog
}

test "a whole commit whose sync failed survives a power cut, once a run has shown it" {
  var running = two_commits()
  list = filling_journal_to(each(1000, 4096, 4097, 10_000))

  // Its writer is killed before it can take the line back.
  file = io.open_to_write("db/journal")
  file.write_at(file.size(), line_for(3, list, needs_mark: true) + "\n")
  Disk.failing_syncs = 1
  expect file.sync() fails io.Error { .. }

  if each(true, false) { mark.save("db", 1) } else { _ = Store.open("db") }
  running.refresh()
  expect running.catalog.versions.at("vrm", 3) == list
  Disk.restart(each(0..5))
  expect load("db") == running.catalog
}

table Place | folder: Str {
  original  | "db"
  linked    | "copy"
}

type Mishap = commit(Place) | run(Place) | restore_mark(Place) | tear(Place)

test "however the mark falls behind, no run erases a reported commit" (mishaps: [Mishap; 8]) {
  _ = two_commits()
  io.make_folders("copy")
  for name in io.list_names("db") { file_details.make_hard_link("db/{name}", "copy/{name}") }

  var reported = List<(Place, Text)>()
  for i, mishap in mishaps {
    match mishap {
      :restore_mark(place) => {
        mark.save("./{place.folder}", max((mark.load("./{place.folder}") else 0) - 1, 0))
      }
      :tear(place) => {
        file = io.open_to_write("./{place.folder}/journal")
        file.write_at(file.size(), "dea78899 ")
      }
      :run(place) | :commit(place) => {
        folder: Path = "./{place.folder}"
        saved = io.read("{folder}/journal")
        last = saved.count(byte => byte == journal.seal)
        if last > (mark.load(folder) else 0) + 1 {
          expect Store.open(folder) fails Damage.unreadable(_)
          expect io.read("{folder}/journal") == saved
        } else {
          var store = Store.open(folder)
          expect store.catalog.versions.last_commit() == last and load(folder) == store.catalog
          if mishap is :commit(_) {
            expect put(edit store, "vrm", holding("part-{i}", 1), last) is :committed(_, _)
            reported.push((place, "part-{i}"))
          }
        }
      }
    }

    for (place, part) in reported { expect io.read("./{place.folder}/journal").contains(part) }
  }
}
