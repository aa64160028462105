// Several processes on one store: catching up with each other, and waiting for the locks.
import io
import system { FakeDisk }
import tasks
import ../samples { following, holding }
import ../store { Store, load, put, two_commits }

with Fs, Disk, FileInfo, FileControl = FakeDisk.new()

test "a commit is judged against what other processes saved, and a refused one saves nothing" {
  var behind = Store.open("db")
  _ = two_commits()
  saved = io.read("db/journal")
  expect put(edit behind, "vrm", holding("fet", 1), 0) is :unsaved(:refused(_))
  expect put(edit behind, "vrm", following(["vrm"]), 2) is :unsaved(:invalid(:flawed(:cycle(_))))
  expect io.read("db/journal") == saved
}

// Holds the journal as a command does while it reads, for a time that tests can see.
fn read_slowly(time: Duration) {
  file = io.open("db/journal")
  file.lock(shared: true)
  _ = tasks.sleep(time)
}

type Need = start | catch_up | commit

test "a writer waits for a reader that had begun, and later readers wait for it" (
  need: Need,
  arrivals: [u8; 3],
) {
  var store = two_commits()
  began = Clock.monotonic()
  (wait, _, waits) = tasks.all(
    () => {
      _ = tasks.sleep(10ms)
      match need {
        :start => _ = Store.open("db")
        :catch_up => store.refresh()
        :commit => expect put(edit store, "vrm", holding("cap", 9), 2) is :committed(3, _)
      }

      Clock.monotonic() - began
    },
    () => read_slowly(500ms),
    () => tasks.map(arrivals, arrival => {
      _ = tasks.sleep(20ms + Duration.from_ms(arrival))
      expect load("db").versions.last_commit() == if need is :commit { 3 } else { 2 }
      Clock.monotonic() - began
    }),
  )

  expect 500ms <= wait < 600ms
  expect waits.all(later => 500ms <= later < 600ms)
}
