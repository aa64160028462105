// Works out what it takes to swap one part for another throughout an assembly, and whether
// the old part has come back.
import graph
import ./catalog { Catalog }
import ./conservation
import ./expansion { Member, contents }
import ./parts { Quantity }
import ./proposal { Proposal }
import ./snapshot { Snapshot, has_none_of }

// A list that held `moved` of the old part, and is to hold `sum` of the new one.
pub data Swap { list: Text, moved: Quantity, sum: Quantity }

// A pinned link of a list that the board follows, so it's one that the engineer can change.
pub data Pin { list: Text, child: Member }

// A part, and a list in the assembly that has it.
pub data Holding { part: Text, holder: Member }

pub type ReplaceError =
  | same_part(Text)
  | absent(board: Text, part: Text)
  | too_many(list: Text, part: Text)
  | frozen(part: Text, holders: List<Member>, pins: List<Pin>)

spec fn joined(snapshot: Snapshot, name: Str, old_part: Str, new_part: Str) -> Int {
  list = snapshot.list(name, none) else return 0
  (list.parts.get(old_part) else 0) + (list.parts.get(new_part) else 0)
}

spec fn holds(snapshot: Snapshot, member: Member, part: Str) -> Bool {
  snapshot.list(member.name, member.pin) is some(list) and list.parts.has(part)
}

spec fn Holding.is_among(self, snapshot: Snapshot, members: [Member], wanted: Set<Text>) -> Bool {
  wanted.has(@part) and members.has(@holder) and holds(snapshot, @holder, @part)
}

spec fn Swap.is_exact(self, snapshot: Snapshot, old_part: Str, new_part: Str) -> Bool {
  snapshot.list(@list, none)?.parts.get(old_part) == @moved
    and @sum == joined(snapshot, @list, old_part, new_part)
}

// A swap for each list that has the old part, sorted by name.
pub fn plan(snapshot: Snapshot, board: Str, old_part: Str, new_part: Str) -> List<Swap> {
  spec assembly = expansion.members_of(snapshot, board)
  claim succeeds
    == (old_part != new_part
      and (any member in assembly { holds(snapshot, member, old_part) })
      and every member in assembly {
        if holds(snapshot, member, old_part) {
          member.pin is none
            and joined(snapshot, member.name, old_part, new_part) <= Int.max_value()
        }
      })

  claim if succeeds {
    every member in assembly {
      if holds(snapshot, member, old_part) {
        any planned in result { planned.list == member.name }
      }
    }
  }

  claim if succeeds {
    every planned in result { planned.is_exact(snapshot, old_part, new_part) }
  }

  if old_part == new_part { fail ReplaceError.same_part(old_part) }

  members = expansion.members_of(snapshot, board)
  holders = members.filter(member => contents(snapshot, member).parts.has(old_part))
  prove every member: Member {
    holders.has(member) == (assembly.has(member) and holds(snapshot, member, old_part))
  }

  if holders.is_empty() { fail ReplaceError.absent(board, old_part) }

  followed = holders.filter(member => member.pin is none).map(member => member.name).sorted()
  prove every name: Text {
    followed.has(name) == holders.has(Member { name, pin: none })
  }

  swaps = swaps_in(snapshot, followed, old_part, new_part)
  prove every name in followed {
    any planned in swaps { planned.list == name }
  }

  // A pinned revision can't be changed, so the old part would stay in the board.
  frozen = holders.filter(member => member.pin is not none)
  if not frozen.is_empty() {
    prove holders.has(frozen[0])
    fail ReplaceError.frozen(old_part, frozen, pins_above(snapshot, members, frozen))
  }

  swaps
}

// The lists as they'd be, if this were the next commit.
pub fn proposed(catalog: Catalog, proposal: Proposal) -> Snapshot {
  Snapshot { catalog, stamp: catalog.versions.last_commit(), drafts: proposal.commit.lists }
}

// Wherever the board would have a part that its engineer has replaced, at any depth, pinned or not.
pub fn still_held(catalog: Catalog, proposal: Proposal) -> List<Holding> {
  spec lists = proposed(catalog, proposal)
  claim if not proposal.replaced.parts.is_empty() {
    every found: Holding {
      result.has(found) == found.is_among(
        lists,
        expansion.members_of(lists, proposal.board),
        proposal.replaced.parts,
      )
    }
  }

  claim if proposal.replaced.parts.is_empty() { result.is_empty() }
  claim if result.is_empty() { has_none_of(lists, proposal.board, proposal.replaced.parts) }

  // The search covers the whole assembly, which most commits don't need.
  if proposal.replaced.parts.is_empty() { return [] }

  snapshot = proposed(catalog, proposal)
  members = expansion.members_of(snapshot, proposal.board)
  held = holdings_in(snapshot, members, proposal.replaced.parts)
  prove every part in proposal.replaced.parts {
    every holder in members {
      held.has(Holding { part, holder }) == holds(snapshot, holder, part)
    }
  }

  prove every part in proposal.replaced.parts {
    every levels: Size {
      if held.is_empty() { snapshot.amount(part, proposal.board, none, levels) == 0 }
    }
  } by {
    conservation.none_is_held(snapshot, members, part, proposal.board, none, levels)
  }

  held
}

fn holdings_in(snapshot: Snapshot, members: [Member], wanted: Set<Text>) -> List<Holding> {
  claim every found: Holding {
    result.has(found) == found.is_among(snapshot, members, wanted)
  }

  var held = List<Holding>()
  for done, holder in members {
    invariant every found: Holding {
      held.has(found) == found.is_among(snapshot, members[..done], wanted)
    }

    names = contents(snapshot, holder).parts.keys().filter(part => wanted.has(part))
    more = names.map(part => Holding { part, holder })
    prove every found: Holding {
      more.has(found) == (found.holder == holder and names.has(found.part))
    }

    held.append(more)
  }

  held
}

fn swaps_in(snapshot: Snapshot, lists: [Text], old_part: Str, new_part: Str) -> List<Swap> {
  claim succeeds == every name in lists {
    joined(snapshot, name, old_part, new_part) <= Int.max_value()
  }

  claim if succeeds {
    result.size == lists.size and every i, name in lists {
      result[i].list == name and result[i].is_exact(snapshot, old_part, new_part)
    }
  }

  lists.map(name => {
    held = contents(snapshot, Member { name, pin: none }).parts
    moved = held[old_part]
    sum = moved.checked_add(held.get(new_part) else 0)
      else fail ReplaceError.too_many(name, new_part)
    Swap { list: name, moved, sum }
  })
}

fn pins_above(snapshot: Snapshot, members: [Member], frozen: [Member]) -> List<Pin> {
  var parents = Map<Member, List<Member>>()
  for member in members {
    for child in expansion.children(snapshot, member) {
      parents.get_or_insert(child, []).push(member)
    }
  }

  above = graph.reachable(frozen, child => parents[child].filter(parent => parent.pin is not none))
  above.keys().flat_map(child => {
    parents[child]
      .filter(parent => parent.pin is none)
      .map(parent => Pin { list: parent.name, child })
  })
}
