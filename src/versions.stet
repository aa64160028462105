// What each parts list has held, at every commit so far. Nothing here is ever overwritten.
import ./parts { Commit, PartsList, Stamp }

data Version { stamp: Stamp, list: PartsList }

pub type Versions {
  engineers: List<Text>,              // who made each commit, in order
  by_name: Map<Text, List<Version>>,  // oldest first
}

pub fn Versions.new() -> Versions { Versions { engineers: [], by_name: Map() } }

pub fn Versions.last_commit(self) -> Stamp { @engineers.size }

pub fn Versions.names(self) -> List<Text> { @by_name.keys() }

pub fn Versions.engineer(self, stamp: Stamp) -> Str {
  require 1 <= stamp <= @last_commit()

  @engineers[stamp - 1]
}

// The list as that commit left it, or none if it didn't exist yet.
pub fn Versions.at(self, name: Str, stamp: Stamp) -> read PartsList? {
  history = try @by_name.get(name)
  count = history.partition_point(version => version.stamp <= stamp)
  if count == 0 { none } else { history[count - 1].list }
}

pub fn Versions.latest(self, name: Str) -> read PartsList? { @at(name, @last_commit()) }

// The commits after `since` that edited the list itself, oldest first.
pub fn Versions.edits_after(self, name: Str, since: Stamp) -> List<Stamp> {
  history = @by_name.get(name) else return []
  first = history.partition_point(version => version.stamp <= since)
  history[first..].map(version => version.stamp)
}

pub fn Versions.add(edit self, take commit: Commit) {
  Commit { engineer, lists } = take commit
  @engineers.push(engineer)
  stamp = @engineers.size
  for name, list in take lists {
    @by_name.get_or_insert(name, []).push(Version { stamp, list })
  }
}
