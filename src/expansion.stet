// Flattens an assembly into the total quantity of each part.
import big { Nat }
import graph
import ./integrity { Flaw }
import ./parts { Link, PartsList, Quantity, Stamp }
import ./snapshot { Snapshot }

// Quantities multiply at each level, so a total has no upper bound.
pub type Totals = Map<Text, Nat>

// A list somewhere in an assembly, and the revision at which a pin above it has frozen it. So one
// assembly can hold several revisions of a list.
pub data Member { name: Text, pin: Stamp? }

// How many copies of each member have been reached, and have yet to be counted.
type Copies = Map<Member, Nat>

fn Member.child(self, snapshot: Snapshot, name: Str, link: Link) -> Member {
  claim result.name == name and snapshot.is_alike(name, result.pin, link.pin else @pin)

  pin = link.pin else @pin else return Member { name, pin: none }
  Member { name, pin: frozen_revision(snapshot, name, pin) }
}

fn frozen_revision(snapshot: Snapshot, name: Str, pin: Stamp) -> Stamp {
  require pin <= snapshot.catalog.versions.last_commit()
  claim snapshot.catalog.revisions.lists(name, result) and snapshot.is_alike(name, result, pin)

  revision = snapshot.catalog.revisions.as_of(name, pin) else panic("every link leads to a list")
  proof snapshot.lasts_until_revised(name, revision, pin)
  revision
}

// Whether these are just the assembly's parts, each with its exact amount.
pub spec fn are_totals_of(totals: Totals, snapshot: Snapshot, root: Str) -> Bool {
  (every _, total in totals { total.value() > 0 })
    and (any levels: Size { snapshot.ends_within(root, none, levels) })
    and every levels: Size {
      every part: Text {
        if snapshot.ends_within(root, none, levels) {
          counted(totals, part) == snapshot.amount(part, root, none, levels)
        }
      }
    }
}

pub spec fn counted(totals: Totals, part: Str) -> Int {
  if totals.get(part) is some(total) { total.value() } else { 0 }
}

// Only drafts can make this fail, by forming a cycle.
pub fn expand(snapshot: Snapshot, root: Str) -> Totals {
  require snapshot.drafts.has(root)
    or snapshot.catalog.versions.at(root, snapshot.stamp) is not none
  claim if succeeds { are_totals_of(result, snapshot, root) }

  count_in_order(snapshot, root, top_down(snapshot, root))
}

// The totals are right whatever the order is, so long as it leaves no copy uncounted.
fn count_in_order(snapshot: Snapshot, root: Str, order: [Member]) -> Totals {
  claim are_totals_of(result, snapshot, root)

  var copies: Copies = Map(), totals: Totals = Map()
  copies[Member { name: root, pin: none }] = Nat.from_u64(1)
  for done, member in order {
    invariant every _, total in totals { total.value() > 0 }
    invariant if all_end_within(snapshot, copies, order.size - done) {
      snapshot.ends_within(root, none, order.size)
    }

    invariant every levels: Size {
      every part: Text {
        if snapshot.ends_within(root, none, levels) {
          all_end_within(snapshot, copies, levels)
            and counted(totals, part) + uncounted(snapshot, copies, part, levels)
              == snapshot.amount(part, root, none, levels)
        }
      }
    }

    count_member(snapshot, member, edit copies, edit totals)
  }

  if not copies.is_empty() { panic("a member's children come after it") }
  totals
}

// Moves a member's own parts into the totals, and puts its children in its place.
fn count_member(snapshot: Snapshot, member: Member, edit copies: Copies, edit totals: Totals) {
  proved require every _, total in totals { total.value() > 0 }
  proved require every _, count in copies { count.value() > 0 }
  claim every _, total in totals { total.value() > 0 }
  claim every _, count in copies { count.value() > 0 }

  // What's left to count is at most one level shallower than it was.
  claim every levels: Size {
    if levels > 0 and all_end_within(snapshot, copies, levels - 1) {
      all_end_within(snapshot, old copies, levels)
    }
  }

  // No part is gained or lost.
  claim every levels: Size {
    every part: Text {
      if all_end_within(snapshot, old copies, levels) {
        all_end_within(snapshot, copies, levels)
          and counted(totals, part) + uncounted(snapshot, copies, part, levels)
            == counted(old totals, part) + uncounted(snapshot, old copies, part, levels)
      }
    }
  }

  count = copies.swap_remove(member) else panic("a member's parents come before it")
  prove every levels: Size {
    every part: Text {
      uncounted(snapshot, old copies, part, levels)
        == uncounted(snapshot, copies, part, levels)
          + count.value() * snapshot.amount(part, member.name, member.pin, levels)
    }
  }

  list = contents(snapshot, member)
  add_parts(edit totals, list, count)
  add_children(snapshot, edit copies, member, list, count)
  prove every levels: Size {
    if levels > 0 and all_end_within(snapshot, copies, levels - 1) {
      all_end_within(snapshot, old copies, levels)
    }
  } by {
    prove every other, _ in copies { snapshot.ends_within(other.name, other.pin, levels) } by {
      snapshot.more_levels("", other.name, other.pin, levels - 1)
    }

    prove snapshot.ends_within(member.name, member.pin, levels)
  }

  prove every levels: Size {
    every part: Text {
      if all_end_within(snapshot, old copies, levels) {
        all_end_within(snapshot, copies, levels)
          and counted(totals, part) + uncounted(snapshot, copies, part, levels)
            == counted(old totals, part) + uncounted(snapshot, old copies, part, levels)
      }
    }
  } by {
    snapshot.more_levels(part, member.name, member.pin, levels)
    prove every child, link in list.links {
      snapshot.ends_within(child, link.pin else member.pin, levels)
    }

    prove snapshot.amount(part, member.name, member.pin, levels)
      == (list.parts.get(part) else 0)
        + beneath(snapshot, list.links.entry_list(), member.pin, part, levels)
  }
}

fn add_parts(edit totals: Totals, list: PartsList, count: Nat) {
  proved require count.value() > 0 and every _, total in totals { total.value() > 0 }
  claim every _, total in totals { total.value() > 0 }
  claim every part: Text {
    counted(totals, part)
      == counted(old totals, part) + count.value() * (list.parts.get(part) else 0)
  }

  for part, quantity in list.parts { add(edit totals, part, count, quantity) }
}

fn add_children(
  snapshot: Snapshot,
  edit copies: Copies,
  member: Member,
  list: PartsList,
  count: Nat,
) {
  proved require count.value() > 0 and every _, total in copies { total.value() > 0 }
  claim every _, total in copies { total.value() > 0 }
  claim every other, _ in old copies { copies.has(other) }
  claim every name, link in list.links {
    any other, _ in copies {
      other.name == name and snapshot.is_alike(name, other.pin, link.pin else member.pin)
    }
  }

  claim every other, _ in copies {
    (old copies).has(other)
      or (list.links.get(other.name) is some(link)
        and snapshot.is_alike(other.name, other.pin, link.pin else member.pin))
  }

  claim every levels: Size {
    every part: Text {
      uncounted(snapshot, copies, part, levels)
        == uncounted(snapshot, old copies, part, levels)
          + count.value() * beneath(snapshot, list.links.entry_list(), member.pin, part, levels)
    }
  }

  for name, link in list.links {
    invariant every levels: Size {
      every part: Text {
        uncounted(snapshot, copies, part, levels)
            + count.value() * beneath(snapshot, _rest.entry_list(), member.pin, part, levels)
          == uncounted(snapshot, old copies, part, levels)
            + count.value() * beneath(snapshot, list.links.entry_list(), member.pin, part, levels)
      }
    }

    add_copies(snapshot, edit copies, member.child(snapshot, name, link), count, link.quantity)
  }
}

fn add_copies(
  snapshot: Snapshot,
  edit copies: Copies,
  member: Member,
  count: Nat,
  quantity: Quantity,
) {
  claim copies.get(member) is some(total) and total.value() >= count.value()
  claim every other: Member {
    other == member or copies.get(other) == (old copies).get(other)
  }

  claim every levels: Size {
    every part: Text {
      uncounted(snapshot, copies, part, levels)
        == uncounted(snapshot, old copies, part, levels)
          + count.value() * (quantity * snapshot.amount(part, member.name, member.pin, levels))
    }
  }

  add(edit copies, member, count, quantity)
}

spec fn all_end_within(snapshot: Snapshot, copies: Copies, levels: Int) -> Bool {
  every member, _ in copies { snapshot.ends_within(member.name, member.pin, levels) }
}

// How many of the part are in the copies that have yet to be counted.
spec fn uncounted(snapshot: Snapshot, copies: Copies, part: Str, levels: Int) -> Int {
  copies.entry_list().sum(
    entry => entry.value.value() * snapshot.amount(part, entry.key.name, entry.key.pin, levels)
  )
}

// How many of the part these links bring in.
pub spec fn beneath(
  snapshot: Snapshot,
  links: [MapEntry<Text, Link>],
  pin: Stamp?,
  part: Str,
  levels: Int,
) -> Int {
  links.sum(
    link => link.value.quantity * snapshot.amount(part, link.key, link.value.pin else pin, levels)
  )
}

pub fn contents(snapshot: Snapshot, member: Member) -> read PartsList {
  if member.pin is none and snapshot.drafts.get(member.name) is some(draft) { return draft }
  snapshot.catalog.versions.at(member.name, member.pin else snapshot.stamp)
    else panic("every link leads to a list")
}

pub fn children(snapshot: Snapshot, member: Member) -> List<Member> {
  // A member's pin is one of its own revisions, so no two members stand for the same one.
  claim every child in result {
    if child.pin is some(revision) { snapshot.catalog.revisions.lists(child.name, revision) }
  }

  claim member.leads_into(snapshot, result)

  contents(snapshot, member).links.map((name, link) => member.child(snapshot, name, link))
}

pub spec fn is_closed(snapshot: Snapshot, members: [Member]) -> Bool {
  every member in members { member.leads_into(snapshot, members) }
}

// Whether each of the member's links leads to one of these.
spec fn Member.leads_into(self, snapshot: Snapshot, members: [Member]) -> Bool {
  snapshot.list(@name, @pin) is some(list) and every name, link in list.links {
    any child in members { child.stands_for(snapshot, name, link.pin else @pin) }
  }
}

proof fn Member.leads_into_more(self, snapshot: Snapshot, fewer: [Member], more: [Member]) {
  require @leads_into(snapshot, fewer) and every member in fewer { more.has(member) }
  claim @leads_into(snapshot, more)
}

// Whether this is the list that a link leads to, given the nearest pin at or above that link.
pub spec fn Member.stands_for(self, snapshot: Snapshot, name: Str, pin: Stamp?) -> Bool {
  @name == name and (@pin is none) == (pin is none) and snapshot.is_alike(name, @pin, pin)
}

// Each member of the assembly only once, however many paths lead to it.
pub fn members_of(snapshot: Snapshot, root: Str) -> List<Member> {
  claim result.has(Member { name: root, pin: none }) and is_closed(snapshot, result)

  // graph.reachable finds the same members, but doesn't claim that each call of `children`
  // returned.
  var found = Set.of([Member { name: root, pin: none }]), done: Size = 0
  while done < found.size {
    invariant found.has(Member { name: root, pin: none })
    invariant done <= found.size
    invariant every i in 0..done { found.key_at(i).leads_into(snapshot, found.keys()) }

    below = children(snapshot, found.key_at(done))
    spec before = found
    found.extend(below)
    prove every i in 0..before.size { found.key_at(i) == before.key_at(i) }
    prove every i in 0..=done { before.key_at(i).leads_into(snapshot, found.keys()) } by {
      before.key_at(i)
        .leads_into_more(snapshot, if i < done { before.keys() } else { below }, found.keys())
    }

    done += 1
  }

  found.keys()
}

// Each member after all of its parents.
fn top_down(snapshot: Snapshot, root: Str) -> List<Member> {
  members = members_of(snapshot, root)
  links = members.flat_map(member => children(snapshot, member).map(child => (member, child)))
  match graph.dependency_order(members, links) {
    :sorted(bottom_up) => bottom_up.reversed()
    :cycle(cycle) => fail Flaw.cycle(cycle.map(member => member.name))
  }
}

fn add<K: Key + Copy + Owned>(edit totals: Map<K, Nat>, key: K, count: Nat, quantity: Quantity) {
  edit total = totals.get_or_insert(key, Nat.zero())
  total = total.add(count.mul(Nat.from_u64(u64(quantity))))
}
