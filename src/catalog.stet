// Everything that has been committed, in memory. Adding a commit carries its stamp upward, so one
// number tells whether anything in a whole assembly has changed.
import ./followers { Followers }
import ./parts { Commit, PartsList, Stamp }
import ./revisions { Revisions }
import ./versions { Versions }

pub type Catalog {
  pub readonly versions: Versions,
  pub readonly revisions: Revisions,
  pub readonly followers: Followers,
}
  // The index has exactly the latest unpinned links.
  claim every parent: Text {
    every child: Text {
      @followers.has(parent, child) == @versions.follows(parent, child, @versions.last_commit())
    }
  }
  // A list's stamp covers its own edits, and the stamps of all that it follows.
  claim every name: Text {
    @versions.edited_at(name) <= @revisions.stamp(name) <= @versions.last_commit()
  }
  claim every parent: Text {
    every child: Text {
      if @followers.has(parent, child) { @revisions.stamp(parent) >= @revisions.stamp(child) }
    }
  }
  // It covers nothing else: if no unpinned link leaves a group, only its own edits move its stamps.
  claim every group: SpecSet<Text> {
    every since: Stamp {
      if @followers.is_closed(group) and @versions.is_unedited(group, since) {
        every name: Text {
          if group.has(name) { @revisions.stamp(name) <= since }
        }
      }
    }
  }
  // Each revision has contents.
  claim every name: Text {
    every number: Stamp {
      if @revisions.lists(name, number) { @versions.at(name, number) is not none }
    }
  }
  // No list has ever contained itself, or had a link to something that wasn't there.
  claim @versions.has_no_cycles()
  claim has_no_loose_links(@versions, @revisions)
  // Nothing in an assembly changes between one of its revisions and the next.
  claim is_steady(@versions, @revisions)
  // Whatever is done to a catalog, the past stays as it was.
  claim every method { @extends(old self) }

// Whether each list reads as every earlier commit left it, and none of those commits has gained or
// lost a revision.
pub spec fn Catalog.extends(self, earlier: Catalog) -> Bool {
  @versions.keeps(earlier.versions)
    and @revisions.keeps(earlier.revisions, earlier.versions.last_commit())
}

// Whether each pin has always named an earlier revision, and each other link a list that existed.
spec fn has_no_loose_links(versions: Versions, revisions: Revisions) -> Bool {
  opaque
  every name: Text {
    every stamp: Stamp {
      if stamp <= versions.last_commit() and versions.at(name, stamp) is some(list) {
        every child, link in list.links {
          if link.pin is some(pin) {
            pin < stamp and revisions.lists(child, pin)
          } else {
            versions.at(child, stamp) is not none
          }
        }
      }
    }
  }
}

// Whether a commit that didn't revise a list neither edited it, nor revised one that it followed.
pub spec fn is_steady(versions: Versions, revisions: Revisions) -> Bool {
  opaque
  every name: Text {
    every stamp: Stamp {
      if 0 < stamp <= versions.last_commit() and not revisions.lists(name, stamp) {
        identical(versions.at(name, stamp), versions.at(name, stamp - 1)) and every child: Text {
          if versions.follows(name, child, stamp) { not revisions.lists(child, stamp) }
        }
      }
    }
  }
}

// Whether each link in the commit leads to a committed revision or list, or to a list in the
// commit.
pub spec fn Catalog.has_targets(self, commit: Commit) -> Bool {
  every _, list in commit.lists {
    every child, link in list.links {
      if link.pin is some(pin) {
        @revisions.lists(child, pin)
      } else {
        commit.lists.has(child) or @versions.latest(child) is not none
      }
    }
  }
}

// Whether the commit would leave no loose link and no cycle. integrity.check finds that out.
pub spec fn Catalog.admits(self, commit: Commit) -> Bool {
  opaque
  @has_targets(commit) and every walk: List<Text> { not @versions.would_be_cycle(commit, walk) }
}

pub fn Catalog.new() -> Catalog {
  Catalog { versions: Versions(), revisions: Revisions(), followers: Followers() }
}

// Returns the lists that got a new revision: those in the commit, and all that follow them.
pub fn Catalog.add(edit self, commit: Commit) -> ignorable Set<Text> {
  proved require @admits(commit)

  // The rules above go by when each list was edited, so exactly the commit's edits are recorded.
  claim @versions.adds(commit, old @versions)

  // The lists that it returns are the ones that it revised. They're the edited lists and all that
  // follow them, and none is in a group that has no edit and that only pinned links leave.
  claim every name: Text {
    result.has(name) == @revisions.lists(name, @versions.last_commit())
  }

  claim every name, _ in commit.lists { result.has(name) }
  claim every parent: Text {
    every child in result {
      if @versions.follows(parent, child, @versions.last_commit()) { result.has(parent) }
    }
  }

  claim every group: SpecSet<Text> {
    if @followers.is_closed(group) and every name, _ in commit.lists { not group.has(name) } {
      every name in result { not group.has(name) }
    }
  }

  spec before = self
  proof @revisions.stamp_is_greatest()
  for name, list in commit.lists {
    invariant every parent: Text {
      every child: Text {
        @followers.has(parent, child)
          == if commit.lists.get(parent) is some(new) and not _rest.has(parent) {
            new.follows(child)
          } else {
            (old @followers).has(parent, child)
          }
      }
    }

    @followers.relink(name, @versions.latest(name) else PartsList {}, list)
  }

  revised = @followers.at_or_above(commit.lists.keys())
  @versions.add(commit)
  @revisions.add(revised, @versions.last_commit())
  proof stays_whole(before, commit, @versions, @revisions)
  proof stays_steady(before, @versions, @revisions)
  revised
}

// After a commit that was admitted, there are still no cycles and no loose links.
proof fn stays_whole(before: Catalog, commit: Commit, versions: Versions, revisions: Revisions) {
  spec last = before.versions.last_commit()

  require before.admits(commit)
  require versions.keeps(before.versions) and versions.last_commit() == last + 1
  require revisions.keeps(before.revisions, last)
  require every name: Text {
    if commit.lists.get(name) is some(list) {
      identical(versions.latest(name), some(list))
    } else {
      identical(versions.latest(name), before.versions.latest(name))
    }
  }

  claim versions.has_no_cycles()
  claim has_no_loose_links(versions, revisions)

  unfold before.admits(commit)
  unfold before.versions.has_no_cycles()
  unfold has_no_loose_links(before.versions, before.revisions)
  prove every stamp: Stamp {
    every walk: List<Text> { stamp > last + 1 or not versions.is_cycle(walk, stamp) }
  } by {
    if stamp <= last {
      prove not before.versions.is_cycle(walk, stamp)
    } else {
      prove not before.versions.would_be_cycle(commit, walk)
    }
  }
}

proof fn stays_steady(before: Catalog, versions: Versions, revisions: Revisions) {
  spec last = before.versions.last_commit()

  require versions.keeps(before.versions) and versions.last_commit() == last + 1
  require revisions.keeps(before.revisions, last)
  require every name: Text {
    if not revisions.lists(name, last + 1) {
      identical(versions.latest(name), before.versions.latest(name)) and every child: Text {
        if versions.follows(name, child, last + 1) { not revisions.lists(child, last + 1) }
      }
    }
  }

  claim is_steady(versions, revisions)
}
