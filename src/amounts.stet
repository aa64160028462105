// What an expansion means: how many of a part a snapshot's assembly holds. The definitions here are
// for proofs, and are kept apart from the code that works the totals out.
part of snapshot

// `pin` is the nearest pin above the list.
pub spec fn Snapshot.list(self, name: Str, pin: Stamp?) -> PartsList? {
  if pin is some(revision) {
    @catalog.versions.at(name, revision)
  } else {
    @drafts.get(name) else @catalog.versions.at(name, @stamp)
  }
}

// Whether the assembly is all there, and has no more than this many levels.
pub spec fn Snapshot.ends_within(self, name: Str, pin: Stamp?, levels: Int) -> Bool {
  decreases levels

  if levels <= 0 { return false }

  list = @list(name, pin) else return false
  every child, link in list.links { @ends_within(child, link.pin else pin, levels - 1) }
}

// The list's own quantity of the part, plus each link's quantity times the amount beneath it.
pub spec fn Snapshot.amount(self, part: Str, name: Str, pin: Stamp?, levels: Int) -> Int {
  decreases levels

  if levels <= 0 { return 0 }

  list = @list(name, pin) else return 0
  (list.parts.get(part) else 0) + list.links.entry_list().sum(link => {
    link.value.quantity * @amount(part, link.key, link.value.pin else pin, levels - 1)
  })
}

// Whether the assembly has none of these parts, at any depth, pinned or not.
pub spec fn has_none_of(snapshot: Snapshot, name: Str, wanted: Set<Text>) -> Bool {
  every part in wanted {
    every levels: Size { snapshot.amount(part, name, none, levels) == 0 }
  }
}

// Whether the list has the same assembly beneath either pin.
pub spec fn Snapshot.is_alike(self, name: Str, pin: Stamp?, other: Stamp?) -> Bool {
  every levels: Size {
    @ends_within(name, pin, levels) == @ends_within(name, other, levels) and every part: Text {
      @amount(part, name, pin, levels) == @amount(part, name, other, levels)
    }
  }
}

// A list's assembly stays as its revision left it, until the next revision.
pub proof fn Snapshot.lasts_until_revised(self, name: Str, revision: Stamp, stamp: Stamp) {
  require revision <= stamp <= @catalog.versions.last_commit()
  require every number: Stamp {
    if revision < number <= stamp { not @catalog.revisions.lists(name, number) }
  }

  decreases stamp
  claim @is_alike(name, revision, stamp)

  if revision < stamp {
    @lasts_until_revised(name, revision, stamp - 1)
    prove every levels: Size {
      @ends_within(name, stamp, levels) == @ends_within(name, stamp - 1, levels)
    } by {
      @skips_commit("", name, stamp, levels)
    }

    prove every levels: Size {
      every part: Text {
        @amount(part, name, stamp, levels) == @amount(part, name, stamp - 1, levels)
      }
    } by {
      @skips_commit(part, name, stamp, levels)
    }
  }
}

proof fn Snapshot.skips_commit(self, part: Str, name: Str, stamp: Stamp, levels: Int) {
  require 0 < stamp <= @catalog.versions.last_commit() and not @catalog.revisions.lists(name, stamp)
  decreases levels
  claim @ends_within(name, stamp, levels) == @ends_within(name, stamp - 1, levels)
  claim @amount(part, name, stamp, levels) == @amount(part, name, stamp - 1, levels)

  unfold is_steady(@catalog.versions, @catalog.revisions)
  prove identical(@list(name, stamp), @list(name, stamp - 1))

  if levels > 0 and @list(name, stamp) is some(list) {
    prove every child, link in list.links {
      @ends_within(child, link.pin else stamp, levels - 1)
          == @ends_within(child, link.pin else (stamp - 1), levels - 1)
        and @amount(part, child, link.pin else stamp, levels - 1)
          == @amount(part, child, link.pin else (stamp - 1), levels - 1)
    } by {
      if link.pin is none { @skips_commit(part, child, stamp, levels - 1) }
    }
  }
}

// Once there are enough levels, it doesn't matter how many.
pub proof fn Snapshot.more_levels(self, part: Str, name: Str, pin: Stamp?, levels: Int) {
  require @ends_within(name, pin, levels)
  decreases levels
  claim @ends_within(name, pin, levels + 1)
  claim @amount(part, name, pin, levels + 1) == @amount(part, name, pin, levels)

  list = @list(name, pin) else PartsList {}
  prove every child, link in list.links {
    @ends_within(child, link.pin else pin, levels)
      and @amount(part, child, link.pin else pin, levels)
        == @amount(part, child, link.pin else pin, levels - 1)
  } by {
    @more_levels(part, child, link.pin else pin, levels - 1)
  }
}

// A revision's assembly reads nothing that's later than the revision, since each pin leads back.
pub proof fn later_commits_are_unread(
  earlier: Snapshot,
  later: Snapshot,
  part: Str,
  name: Str,
  pin: Stamp?,
  levels: Int,
) {
  require earlier.stamp == later.stamp and earlier.drafts.is_empty() and later.drafts.is_empty()
  require earlier.catalog.versions.has_pins_in_past()
    and later.catalog.versions.agrees_with(earlier.catalog.versions, earlier.stamp)
  require (pin else 0) <= earlier.stamp <= earlier.catalog.versions.last_commit()
  decreases levels
  claim later.ends_within(name, pin, levels) == earlier.ends_within(name, pin, levels)
  claim later.amount(part, name, pin, levels) == earlier.amount(part, name, pin, levels)

  prove identical(later.list(name, pin), earlier.list(name, pin))

  if levels > 0 and earlier.list(name, pin) is some(list) {
    prove every child, link in list.links {
      later.ends_within(child, link.pin else pin, levels - 1)
          == earlier.ends_within(child, link.pin else pin, levels - 1)
        and later.amount(part, child, link.pin else pin, levels - 1)
          == earlier.amount(part, child, link.pin else pin, levels - 1)
    } by {
      later_commits_are_unread(earlier, later, part, child, link.pin else pin, levels - 1)
    }
  }
}

// Once drafts of the latest lists are committed, each assembly has the amounts that it had with
// those drafts.
pub proof fn drafts_are_saved(
  drafted: Snapshot,
  saved: Snapshot,
  part: Str,
  name: Str,
  pin: Stamp?,
  levels: Int,
) {
  spec last = drafted.catalog.versions.last_commit()

  require drafted.stamp == last and (pin else 0) <= last
  require saved.catalog.versions.keeps(drafted.catalog.versions)
  require every other: Text {
    identical(saved.list(other, none), drafted.list(other, none))
  }

  require drafted.catalog.versions.has_pins_in_past() and every _, list in drafted.drafts {
    every _, link in list.links { (link.pin else 0) <= last }
  }

  decreases levels

  claim saved.amount(part, name, pin, levels) == drafted.amount(part, name, pin, levels)

  prove identical(saved.list(name, pin), drafted.list(name, pin))

  if levels > 0 and drafted.list(name, pin) is some(list) {
    prove every child, link in list.links {
      saved.amount(part, child, link.pin else pin, levels - 1)
        == drafted.amount(part, child, link.pin else pin, levels - 1)
    } by {
      drafts_are_saved(drafted, saved, part, child, link.pin else pin, levels - 1)
    }
  }
}

// No draft changes what's beneath a pin.
pub proof fn drafts_are_unread(
  one: Snapshot,
  other: Snapshot,
  part: Str,
  name: Str,
  pin: Stamp,
  levels: Int,
) {
  require identical(one.catalog, other.catalog)
  decreases levels
  claim other.ends_within(name, pin, levels) == one.ends_within(name, pin, levels)
  claim other.amount(part, name, pin, levels) == one.amount(part, name, pin, levels)

  if levels > 0 and one.list(name, pin) is some(list) {
    prove every child, link in list.links {
      other.ends_within(child, link.pin else pin, levels - 1)
          == one.ends_within(child, link.pin else pin, levels - 1)
        and other.amount(part, child, link.pin else pin, levels - 1)
          == one.amount(part, child, link.pin else pin, levels - 1)
    } by {
      drafts_are_unread(one, other, part, child, link.pin else pin, levels - 1)
    }
  }
}
