// What each parts list has held, at every commit so far. Nothing here is ever overwritten.
import ./parts { Commit, PartsList, Stamp }

data Version { stamp: Stamp, list: PartsList }

pub type Versions {
  engineers: List<Text>,              // who made each commit, in order
  by_name: Map<Text, List<Version>>,  // oldest first
}
  claim every _, history in @by_name { is_in_order(history, @engineers.size) }

spec fn is_in_order(history: [Version], last_commit: Int) -> Bool {
  every j, version in history {
    1 <= version.stamp <= last_commit and every i in 0..j { history[i].stamp <= version.stamp }
  }
}

// The last commit that edited the list itself, or 0 if none has.
pub spec fn Versions.edited_at(self, name: Str) -> Int {
  history = @by_name.get(name) else return 0
  history.last()?.stamp else 0
}

// The last commit up to `until` that edited the list itself, or 0 if none had.
pub spec fn Versions.edited_as_of(self, name: Str, until: Stamp) -> Int {
  history = @by_name.get(name) else return 0
  count = history.partition_point(version => version.stamp <= until)
  if count == 0 { 0 } else { history[count - 1].stamp }
}

// Whether `parent` had an unpinned link to `child` after that commit.
pub spec fn Versions.follows(self, parent: Str, child: Str, stamp: Stamp) -> Bool {
  @at(parent, stamp) is some(list) and list.follows(child)
}

// Whether each list had an unpinned link to the next, after that commit.
pub spec fn Versions.is_unpinned_path(self, path: [Text], stamp: Stamp) -> Bool {
  path.size > 0 and every i in 1..path.size { @follows(path[i - 1], path[i], stamp) }
}

// Whether `name` is `top`, or a path of unpinned links led from `top` to it after that commit.
pub spec fn Versions.reaches(self, top: Str, name: Str, stamp: Stamp) -> Bool {
  any path: List<Text> {
    path.first() == top and path.last() == name and @is_unpinned_path(path, stamp)
  }
}

// Whether `parent` will have an unpinned link to `child`, if this is the next commit.
pub spec fn Versions.would_follow(self, commit: Commit, parent: Str, child: Str) -> Bool {
  if commit.lists.get(parent) is some(list) {
    list.follows(child)
  } else {
    @follows(parent, child, @last_commit())
  }
}

// Whether each list had an unpinned link to the next after that commit, and the last is the first.
pub spec fn Versions.is_cycle(self, walk: [Text], stamp: Stamp) -> Bool {
  is_round(walk) and every i in 1..walk.size { @follows(walk[i - 1], walk[i], stamp) }
}

pub spec fn Versions.has_no_cycles(self) -> Bool {
  opaque
  every stamp: Stamp {
    every walk: List<Text> { stamp > @last_commit() or not @is_cycle(walk, stamp) }
  }
}

pub spec fn Versions.would_be_cycle(self, commit: Commit, walk: [Text]) -> Bool {
  is_round(walk) and every i in 1..walk.size { @would_follow(commit, walk[i - 1], walk[i]) }
}

spec fn is_round(walk: [Text]) -> Bool { walk.size > 1 and walk[0] == walk[walk.size - 1] }

pub spec fn Versions.is_unedited(self, group: SpecSet<Text>, since: Stamp) -> Bool {
  every name: Text {
    if group.has(name) { @edited_at(name) <= since }
  }
}

// Whether each list reads just as it did in `earlier`, at every commit that was made by then.
pub spec fn Versions.keeps(self, earlier: Versions) -> Bool {
  @last_commit() >= earlier.last_commit() and @agrees_with(earlier, earlier.last_commit())
}

// Whether this is `earlier` with just that commit after it.
pub spec fn Versions.adds(self, commit: Commit, earlier: Versions) -> Bool {
  @keeps(earlier) and @engineers == earlier.engineers + [commit.engineer] and every name: Text {
    if commit.lists.get(name) is some(list) {
      identical(@latest(name), some(list)) and @edited_at(name) == @last_commit()
    } else {
      identical(@latest(name), earlier.latest(name)) and @edited_at(name) == earlier.edited_at(name)
    }
  }
}

// Whether each list reads the same in both, at every commit up to `last`.
pub spec fn Versions.agrees_with(self, other: Versions, last: Stamp) -> Bool {
  every name: Text {
    every stamp: Stamp {
      if stamp <= last { identical(@at(name, stamp), other.at(name, stamp)) }
    }
  }
}

// Whether no list has ever had a pin to a later commit.
pub spec fn Versions.has_pins_in_past(self) -> Bool {
  every name: Text {
    every stamp: Stamp {
      if stamp <= @last_commit() and @at(name, stamp) is some(list) {
        every _, link in list.links { (link.pin else 0) <= stamp }
      }
    }
  }
}

pub fn Versions.new() -> Versions { Versions { engineers: [], by_name: Map() } }

pub fn Versions.last_commit(self) -> Stamp { @engineers.size }

pub fn Versions.names(self) -> List<Text> { @by_name.keys() }

pub fn Versions.engineer(self, stamp: Stamp) -> Str {
  require 1 <= stamp <= @last_commit()

  @engineers[stamp - 1]
}

// The list as that commit left it, or none if it didn't exist yet.
pub fn Versions.at(self, name: Str, stamp: Stamp) -> read PartsList? {
  history = try @by_name.get(name)
  count = history.partition_point(version => version.stamp <= stamp)
  if count == 0 { none } else { history[count - 1].list }
}

pub fn Versions.latest(self, name: Str) -> read PartsList? { @at(name, @last_commit()) }

// The commits after `since`, and up to `until`, that edited the list itself, oldest first.
pub fn Versions.edits_after(self, name: Str, since: Stamp, until: Stamp) -> List<Stamp> {
  spec edited = @edited_as_of(name, until)
  claim result.last() == if edited > since { some(edited) } else { none }
  claim every stamp in result { since < stamp <= until and stamp <= @last_commit() }

  whole = @by_name.get(name) else return []
  history = whole[..whole.partition_point(version => version.stamp <= until)]
  first = history.partition_point(version => version.stamp <= since)
  history[first..].map(version => version.stamp)
}

pub fn Versions.add(edit self, commit: Commit) {
  claim @adds(commit, old self)

  @engineers.push(commit.engineer)
  stamp = @engineers.size
  for name, list in commit.lists {
    invariant every other: Text {
      if commit.lists.get(other) is some(new) and not _rest.has(other) {
        @by_name.get(other) is some(history)
          and history.last() is some(version)
          and version.stamp == stamp
          and identical(version.list, new)
      } else {
        identical(@by_name.get(other), (old @by_name).get(other))
      }
    }

    @by_name.get_or_insert(name, []).push(Version { stamp, list })
  }

  // `adds` includes this, but the prover only finds it when it's asked for alone.
  prove @keeps(old self)
}

pub proof fn Versions.unedited_is_latest(self, since: Stamp) {
  claim every name: Text {
    if @edited_at(name) <= since { identical(@at(name, since), @latest(name)) }
  }
}

pub proof fn Versions.unedited_stays(self, name: Str, since: Stamp, until: Stamp) {
  require since <= until
  claim if @edited_as_of(name, until) <= since { identical(@at(name, since), @at(name, until)) }
}

pub proof fn Versions.last_edit_is_as_of_now(self) {
  claim every name: Text { @edited_as_of(name, @last_commit()) == @edited_at(name) }
}
