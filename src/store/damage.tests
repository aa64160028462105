// Files that no crash could have left. They're reported, and never repaired.
import io
import system { FakeDisk }
import ../mark
import ../parts { PartsList, Stamp }
import ../recovery { Damage }
import ../samples { following, holding }
import ../store { Store, line_for, load, put, two_commits, write_store }

with Fs, Disk, FileInfo, FileControl = FakeDisk.new()

test "a flipped bit anywhere is reported, even in the last commit" {
  _ = two_commits()
  saved = io.read("db/journal")
  if each(false, true) { io.remove("db/last-commit") }
  bit = u8(1) << each(0..8)
  for at in 0..saved.size {
    var damaged = copy saved
    damaged[at] ^= bit
    write_store(damaged)
    expect load("db") fails Damage.unreadable(_)
  }
}

type Harm = cut_off | fill(u8) | replace(count: u8, List<u8>)

fn Harm.done_to(self, saved: [u8], at: Size) -> List<u8> {
  rest = saved[at..]
  match self {
    :cut_off => copy saved[..at]
    :fill(byte) => concat([saved[..at], List.filled(rest.size, byte)])
    :replace(count, bytes) => concat([saved[..at], bytes, rest[min(Int(count), rest.size)..]])
  }
}

test "any harm to what was committed is reported, and is left as it is" (harm: Harm, place: Size) {
  _ = two_commits()
  saved = io.read("db/journal")
  damaged = harm.done_to(saved, place % saved.size)
  if damaged.starts_with(saved) { return }

  write_store(damaged)
  expect load("db") fails Damage.unreadable(_)
  expect Store.open("db") fails Damage.unreadable(_)
  expect io.read("db/journal") == damaged
}

test "a line that's out of place or makes no sense is damage, whatever its checksum" {
  _ = two_commits()
  (number, list): (Stamp, PartsList) =
    each((2, holding("cap", 6)), (4, holding("cap", 6)), (3, following(["missing"])))
  io.append_lines("db/journal", line_for(number, list, needs_mark: false) + "\n")
  expect Store.open("db") fails Damage.unreadable(3)
}

test "a commit past the mark is damage if it makes no sense, or another has its number" {
  _ = two_commits()
  lists: List<PartsList> = each([following(["missing"])], [holding("cap", 8), holding("cap", 9)])
  for list in lists {
    io.append_lines("db/journal", line_for(3, list, needs_mark: true) + "\n")
  }

  saved = io.read("db/journal")
  expect Store.open("db") fails Damage.unreadable(3)
  expect io.read("db/journal") == saved and mark.load("db") == 2
}

test "what's past the mark isn't dropped, if there's a commit after it" {
  _ = two_commits()
  write_store(concat([each("", "x", "x\n"), io.read("db/journal")]), marked: 0)
  expect Store.open("db") fails Damage.unreadable(1)
}

test "a journal that's replaced under an open store isn't added to" {
  var store = two_commits()
  write_store("")
  expect put(edit store, "vrm", holding("fet", 1), 2) fails Damage.rewritten
}

test "a file that only has the journal's name is left alone" {
  write_store("Dear diary")
  expect Store.open("db") fails Damage.unreadable(1)
  expect io.read_text("db/journal") == "Dear diary" and io.list_names("db").size == 1
}

test "a journal that was removed isn't begun again" {
  _ = two_commits()
  io.remove("db/journal")
  expect Store.open("db") fails Damage.unreadable(1)
}

test "a mark that can't be read is reported" {
  _ = two_commits()
  io.save("db/last-commit", each("", "two", "-1", "9223372036854775807", "1 83a56a17\n"))
  expect load("db") fails Damage.unreadable_mark
  expect Store.open("db") fails Damage.unreadable_mark
}
