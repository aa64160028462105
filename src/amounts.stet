// What an expansion means: how many of a part a snapshot's assembly holds. The definitions here are
// for proofs, and are kept apart from the code that works the totals out.
part of snapshot

// `pin` is the nearest pin above the list.
pub spec fn Snapshot.list(self, name: Str, pin: Stamp?) -> PartsList? {
  if pin is some(revision) {
    @catalog.versions.at(name, revision)
  } else {
    @drafts.get(name) else @catalog.versions.at(name, @stamp)
  }
}

// Whether the assembly is all there, and has no more than this many levels.
pub spec fn Snapshot.ends_within(self, name: Str, pin: Stamp?, levels: Int) -> Bool {
  decreases levels

  if levels <= 0 { return false }

  list = @list(name, pin) else return false
  every child, link in list.links { @ends_within(child, link.pin else pin, levels - 1) }
}

// The list's own quantity of the part, plus each link's quantity times the amount beneath it.
pub spec fn Snapshot.amount(self, part: Str, name: Str, pin: Stamp?, levels: Int) -> Int {
  decreases levels

  if levels <= 0 { return 0 }

  list = @list(name, pin) else return 0
  (list.parts.get(part) else 0) + list.links.entry_list().sum(link => {
    link.value.quantity * @amount(part, link.key, link.value.pin else pin, levels - 1)
  })
}

// Whether the assembly has none of these parts, at any depth, pinned or not.
pub spec fn has_none_of(snapshot: Snapshot, name: Str, wanted: Set<Text>) -> Bool {
  every part in wanted {
    every levels: Size { snapshot.amount(part, name, none, levels) == 0 }
  }
}

// Whether the list has the same assembly beneath either pin.
pub spec fn Snapshot.is_alike(self, name: Str, pin: Stamp?, other: Stamp?) -> Bool {
  every levels: Size {
    @ends_within(name, pin, levels) == @ends_within(name, other, levels) and every part: Text {
      @amount(part, name, pin, levels) == @amount(part, name, other, levels)
    }
  }
}

// A list's assembly stays as its revision left it, until the next revision.
pub proof fn Snapshot.lasts_until_revised(self, name: Str, revision: Stamp, stamp: Stamp) {
  require revision <= stamp <= @catalog.versions.last_commit()
  require every number: Stamp {
    if revision < number <= stamp { not @catalog.revisions.lists(name, number) }
  }

  decreases stamp
  claim @is_alike(name, revision, stamp)

  if revision < stamp {
    @lasts_until_revised(name, revision, stamp - 1)
    prove every levels: Size {
      @ends_within(name, stamp, levels) == @ends_within(name, stamp - 1, levels)
    } by {
      @skips_commit("", name, stamp, levels)
    }

    prove every levels: Size {
      every part: Text {
        @amount(part, name, stamp, levels) == @amount(part, name, stamp - 1, levels)
      }
    } by {
      @skips_commit(part, name, stamp, levels)
    }
  }
}

proof fn Snapshot.skips_commit(self, part: Str, name: Str, stamp: Stamp, levels: Int) {
  require 0 < stamp <= @catalog.versions.last_commit() and not @catalog.revisions.lists(name, stamp)
  decreases levels
  claim @ends_within(name, stamp, levels) == @ends_within(name, stamp - 1, levels)
  claim @amount(part, name, stamp, levels) == @amount(part, name, stamp - 1, levels)

  unfold is_steady(@catalog.versions, @catalog.revisions)
  prove identical(@list(name, stamp), @list(name, stamp - 1))

  if levels > 0 and @list(name, stamp) is some(list) {
    prove every child, link in list.links {
      @ends_within(child, link.pin else stamp, levels - 1)
          == @ends_within(child, link.pin else (stamp - 1), levels - 1)
        and @amount(part, child, link.pin else stamp, levels - 1)
          == @amount(part, child, link.pin else (stamp - 1), levels - 1)
    } by {
      if link.pin is none { @skips_commit(part, child, stamp, levels - 1) }
    }
  }
}

// Once there are enough levels, it doesn't matter how many.
pub proof fn Snapshot.more_levels(self, part: Str, name: Str, pin: Stamp?, levels: Int) {
  require @ends_within(name, pin, levels)
  decreases levels
  claim @ends_within(name, pin, levels + 1)
  claim @amount(part, name, pin, levels + 1) == @amount(part, name, pin, levels)

  list = @list(name, pin) else PartsList {}
  prove every child, link in list.links {
    @ends_within(child, link.pin else pin, levels)
      and @amount(part, child, link.pin else pin, levels)
        == @amount(part, child, link.pin else pin, levels - 1)
  } by {
    @more_levels(part, child, link.pin else pin, levels - 1)
  }
}

// Whether each list reads the same in both beneath this pin, and has no pin that's after `last`.
pub spec fn Snapshot.reads_as(self, other: Snapshot, pin: Stamp?, last: Int) -> Bool {
  every name: Text {
    identical(other.list(name, pin), @list(name, pin))
      and if @list(name, pin) is some(list) {
        every _, link in list.links { (link.pin else 0) <= last }
      }
  }
}

// Two snapshots that read the same lists have the same amounts. They only have to agree beneath
// `pin`, and beneath the pins up to `last`, which are all that those lists lead to.
pub proof fn Snapshot.has_same_amounts(
  self,
  other: Snapshot,
  last: Int,
  part: Str,
  name: Str,
  pin: Stamp?,
  levels: Int,
) {
  require @reads_as(other, pin, last)
  require every revision: Stamp {
    if revision <= last { @reads_as(other, revision, last) }
  }

  decreases levels
  claim other.ends_within(name, pin, levels) == @ends_within(name, pin, levels)
  claim other.amount(part, name, pin, levels) == @amount(part, name, pin, levels)

  if levels > 0 and @list(name, pin) is some(list) {
    prove every child, link in list.links {
      other.ends_within(child, link.pin else pin, levels - 1)
          == @ends_within(child, link.pin else pin, levels - 1)
        and other.amount(part, child, link.pin else pin, levels - 1)
          == @amount(part, child, link.pin else pin, levels - 1)
    } by {
      @has_same_amounts(other, last, part, child, link.pin else pin, levels - 1)
    }
  }
}
