// Stores that earlier builds wrote, and ones with no mark.
import io
import system { FakeDisk }
import ../mark
import ../parts { Link }
import ../samples { following, holding, pinning }
import ../store { Store, load, put, two_commits, write_store }

with Fs, Disk, FileInfo, FileControl = FakeDisk.new()

// A round trip would still pass if the checksum or the layout changed, and saved stores wouldn't
// open.
const first_release: List<Text> = [
  `dea78899 {"number":1,"commit":{"engineer":"ann","lists":{"vrm":{"parts":{"cap":4},"links":{}}}}}`,
  `15f73322 {"number":2,"commit":{"engineer":"bob","lists":{"atlas":{"parts":{},"links":{"vrm":`
    + `{"quantity":2,"pin":1},"audio":{"quantity":3}}},"audio":{"parts":{},"links":{}}}}}`,
]

test "a journal that the first release wrote still reads the same" {
  write_store(first_release.join("\n") + "\n")
  versions = load("db").versions
  var atlas = following(["audio"], 3)
  atlas.links["vrm"] = Link { quantity: 2, pin: 1 }
  expect versions.at("vrm", 1) == holding("cap", 4) and versions.at("atlas", 2) == atlas
  expect versions.engineer(2) == "bob"
}

test "the first release's commits count, though it saves no mark" {
  saved = first_release.join("\n") + "\n"
  write_store(saved + each("", "dea78899 "), marked: each(none, 0, 1))
  expect load("db").versions.last_commit() == 2

  var store = Store.open("db")
  expect io.read_text("db/journal") == saved and io.read_text("db/last-commit") == "2 83a56a17\n"
  expect put(edit store, "vrm", holding("cap", 9), 2) is :committed(3, _)
  expect load("db") == store.catalog
}

test "a store whose mark was removed is read as far as its journal goes" {
  store = two_commits()
  io.remove("db/last-commit")
  expect load("db") == store.catalog and Store.open("db").catalog == store.catalog
  expect mark.load("db") == 2
}

// An earlier build wrote this. Its second commit edits vrm and creates typo, and atlas follows
// neither.
const unfollowed_edits: List<Text> = [
  `bcd9636c {"number":1,"commit":{"engineer":"ann","lists":{"atlas":{"parts":{},"links":{"vrm":`
    + `{"quantity":1}}},"vrm":{"parts":{},"links":{}}}},"needs_mark":true}`,
  `aed209e9 {"number":2,"commit":{"engineer":"ann","lists":{"vrm":{"parts":{"cap":6},"links":{}},`
    + `"atlas":{"parts":{},"links":{"vrm":{"quantity":1,"pin":1}}},`
    + `"typo":{"parts":{},"links":{}}}},"needs_mark":true}`,
]

test "a saved commit still counts, even if its board didn't follow what it edited" {
  write_store(unfollowed_edits.join("\n") + "\n", marked: 2)
  versions = load("db").versions
  expect versions.at("atlas", 2) == pinning("vrm", 1) and versions.at("vrm", 2) == holding("cap", 6)

  var store = Store.open("db")
  expect put(edit store, "typo", holding("led", 1), 2) is :committed(3, _)
}
