// Why replacing a part list by list moves the whole of its total to the new part. All of this is
// for proofs.
import ./expansion { Member, beneath, is_closed }
import ./parts { Link, PartsList, Stamp }
import ./snapshot { Snapshot }

// An engineer's lists on either side of a replacement.
pub data Move { before: Snapshot, after: Snapshot, old_part: Str, new_part: Str }

// Whether the list's own quantity of the old part has gone to the new one, and no other entry has
// changed.
pub spec fn is_swapped(before: PartsList, after: PartsList, old_part: Str, new_part: Str) -> Bool {
  identical(after.links, before.links)
    and not after.parts.has(old_part)
    and (after.parts.get(new_part) else 0)
      == (before.parts.get(old_part) else 0) + (before.parts.get(new_part) else 0)
    and every part: Text {
      part == old_part or part == new_part or after.parts.get(part) == before.parts.get(part)
    }
}

// Whether the assembly now has none of the old part, both totals of the new one, and as many of
// `other` as it had.
pub spec fn Move.conserves(self, other: Str, name: Str, pin: Stamp?, levels: Int) -> Bool {
  @after.ends_within(name, pin, levels) == @before.ends_within(name, pin, levels)
    and @after.amount(@old_part, name, pin, levels) == 0
    and @after.amount(@new_part, name, pin, levels)
      == @before.amount(@old_part, name, pin, levels) + @before.amount(@new_part, name, pin, levels)
    and (other == @old_part
      or other == @new_part
      or @after.amount(other, name, pin, levels) == @before.amount(other, name, pin, levels))
}

// Whether the part is swapped in each followed member, and no frozen one has it.
pub spec fn Move.covers(self, members: [Member]) -> Bool {
  every member in members {
    @before.list(member.name, member.pin) is some(list)
      and if member.pin is none {
        @after.list(member.name, none) is some(now) and is_swapped(list, now, @old_part, @new_part)
      } else {
        not list.parts.has(@old_part)
      }
  }
}

pub proof fn Move.adds_up(self, members: [Member], other: Str, name: Text, levels: Size) {
  require identical(@before.catalog, @after.catalog)
  require is_closed(@before, members) and @covers(members)
  require members.has(Member { name, pin: none })
  decreases levels
  claim @conserves(other, name, none, levels)

  if levels > 0 and @before.list(name, none) is some(list) {
    prove every child, link in list.links { @conserves(other, child, link.pin, levels - 1) } by {
      if link.pin is some(pin) {
        @leaves_pinned_alone(members, other, child, pin, levels - 1)
      } else {
        @adds_up(members, other, child, levels - 1)
      }
    }

    @links_add_up(list.links.entry_list(), other, levels - 1)
    one_level(@before, name, levels)
    one_level(@after, name, levels)
  }
}

// There's none of the old part beneath a pin, and no draft changes what's there.
proof fn Move.leaves_pinned_alone(
  self,
  members: [Member],
  other: Str,
  name: Str,
  pin: Stamp,
  levels: Size,
) {
  require identical(@before.catalog, @after.catalog)
  require is_closed(@before, members) and @covers(members)
  require any member in members { member.stands_for(@before, name, pin) }
  claim @conserves(other, name, pin, levels)

  none_is_held(@before, members, @old_part, name, pin, levels)
  spec any_commit = Int.max_value()
  @before.has_same_amounts(@after, any_commit, @old_part, name, pin, levels)
  @before.has_same_amounts(@after, any_commit, @new_part, name, pin, levels)
  @before.has_same_amounts(@after, any_commit, other, name, pin, levels)
}

proof fn one_level(snapshot: Snapshot, name: Str, levels: Size) {
  claim if levels > 0 and snapshot.list(name, none) is some(list) {
    every part: Text {
      snapshot.amount(part, name, none, levels)
        == (list.parts.get(part) else 0)
          + beneath(snapshot, list.links.entry_list(), none, part, levels - 1)
    }
  }
}

proof fn Move.links_add_up(self, links: [MapEntry<Text, Link>], other: Str, levels: Int) {
  require every link in links { @conserves(other, link.key, link.value.pin, levels) }
  claim beneath(@after, links, none, @old_part, levels) == 0
  claim beneath(@after, links, none, @new_part, levels)
    == beneath(@before, links, none, @old_part, levels)
      + beneath(@before, links, none, @new_part, levels)
  claim other == @old_part
    or other == @new_part
    or beneath(@after, links, none, other, levels) == beneath(@before, links, none, other, levels)

  if links.size > 0 { @links_add_up(links[..links.size - 1], other, levels) }
}

// An assembly has none of a part that none of its members has. Beneath a pin, it only has frozen
// members, so the others may have the part.
pub proof fn none_is_held(
  snapshot: Snapshot,
  members: [Member],
  part: Str,
  name: Str,
  pin: Stamp?,
  levels: Size,
) {
  require is_closed(snapshot, members)
  require every member in members {
    if pin is none or member.pin is not none {
      snapshot.list(member.name, member.pin) is some(list) and not list.parts.has(part)
    }
  }

  require any member in members { member.stands_for(snapshot, name, pin) }
  decreases levels
  claim snapshot.amount(part, name, pin, levels) == 0

  if members.first_where(found => found.stands_for(snapshot, name, pin)) is some(member) {
    if levels > 0 and snapshot.list(member.name, member.pin) is some(list) {
      prove every child, link in list.links {
        snapshot.amount(part, child, link.pin else member.pin, levels - 1) == 0
      } by {
        none_is_held(snapshot, members, part, child, link.pin else member.pin, levels - 1)
      }
    }

    prove snapshot.amount(part, name, member.pin, levels) == 0
  }
}
