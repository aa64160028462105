// Works out what it takes to swap one part for another throughout an assembly.
import graph
import ./amounts { Snapshot }
import ./expansion { Member, contents }
import ./parts { Quantity }

// A list that held `moved` of the old part, and is to hold `sum` of the new one.
pub data Swap { list: Text, moved: Quantity, sum: Quantity }

// A pinned link of a list that the board follows, so it's one that the engineer can change.
pub data Pin { list: Text, child: Member }

pub type ReplaceError =
  | same_part(Text)
  | absent(board: Text, part: Text)
  | too_many(list: Text, part: Text)
  | frozen(part: Text, holders: List<Member>, pins: List<Pin>)

// A swap for each list that has the old part, sorted by name.
pub fn plan(view: Snapshot, board: Str, old_part: Str, new_part: Str) -> List<Swap> {
  if old_part == new_part { fail ReplaceError.same_part(old_part) }

  members = expansion.members_of(view, board)
  holders = members.filter(member => contents(view, member).parts.has(old_part))
  if holders.is_empty() { fail ReplaceError.absent(board, old_part) }

  var swaps = List<Swap>()
  for holder in holders.filter(member => member.pin is none).sorted_by(member => member.name[..]) {
    held = contents(view, holder).parts
    moved = held[old_part]
    sum = moved.checked_add(held.get(new_part) else 0)
      else fail ReplaceError.too_many(holder.name, new_part)
    swaps.push(Swap { list: holder.name, moved, sum })
  }

  // A pinned revision can't be changed, so the old part would stay in the board.
  frozen = holders.filter(member => member.pin is not none)
  if not frozen.is_empty() {
    fail ReplaceError.frozen(old_part, frozen, pins_above(view, members, frozen))
  }

  swaps
}

fn pins_above(view: Snapshot, members: [Member], frozen: [Member]) -> List<Pin> {
  var parents = Map<Member, List<Member>>()
  for member in members {
    for child in expansion.children(view, member) { parents.get_or_insert(child, []).push(member) }
  }

  above = graph.reachable(frozen, child => parents[child].filter(parent => parent.pin is not none))
  above.keys().flat_map(child => {
    parents[child]
      .filter(parent => parent.pin is none)
      .map(parent => Pin { list: parent.name, child })
  })
}
