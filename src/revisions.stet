// The revision numbers of each list. A revision that only carries up a change from below costs just
// its number here, since its contents can be read from the versions.
import ./parts { Stamp }

pub type Revisions { by_name: Map<Text, List<Stamp>> }

pub fn Revisions.new() -> Revisions { Revisions { by_name: Map() } }

// Oldest first.
pub fn Revisions.of(self, name: Str) -> [Stamp] { @by_name.get(name) else [] }

// A list's change stamp, which is the number of its latest revision, or 0 if it has none.
pub fn Revisions.stamp(self, name: Str) -> Stamp { @of(name).last() else 0 }

// The revision that was the latest after that commit.
pub fn Revisions.as_of(self, name: Str, stamp: Stamp) -> Stamp? {
  numbers = @of(name)
  numbers[..numbers.partition_point(number => number <= stamp)].last()
}

pub fn Revisions.has(self, name: Str, revision: Stamp) -> Bool {
  @as_of(name, revision) == revision
}

pub fn Revisions.add(edit self, names: Set<Text>, stamp: Stamp) {
  claim every name: Text {
    @stamp(name) == if names.has(name) { stamp } else { (old self).stamp(name) }
  }

  for name in names { @by_name.get_or_insert(name, []).push(stamp) }
}
