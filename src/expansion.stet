// Flattens an assembly into the total quantity of each part.
import big { Nat }
import graph
import ./integrity { Flaw }
import ./parts { Link, PartsList, Quantity, Stamp }
import ./versions { Versions }

// Quantities multiply at each level, so a total has no upper bound.
pub type Totals = Map<Text, Nat>

// A list somewhere in an assembly, with the nearest pin above it. That pin freezes all that's
// beneath it, so one assembly can hold several revisions of a list.
data Member { name: Text, pin: Stamp? }

fn Member.child(self, name: Str, link: Link) -> Member { Member { name, pin: link.pin else @pin } }

// The lists as commit `stamp` left them. Drafts stand in for the lists of their names, except
// beneath a pin.
type View { versions: read Versions, stamp: Stamp, drafts: read Map<Text, PartsList> }

// Only drafts can make this fail, by forming a cycle.
pub fn expand(
  versions: Versions,
  root: Str,
  stamp: Stamp,
  drafts: Map<Text, PartsList> = Map(),
) -> Totals {
  require drafts.has(root) or versions.at(root, stamp) is not none

  view = View { versions, stamp, drafts }
  top = Member { name: root, pin: none }
  var copies = Map.of_pairs([(top, Nat.from_u64(1))]), totals: Totals = Map()
  for member in view.top_down(top) {
    count = copies.swap_remove(member) else panic("a member's parents come before it")
    list = view.contents(member)
    for part, quantity in list.parts { add(edit totals, part, count, quantity) }
    for name, link in list.links {
      add(edit copies, member.child(name, link), count, link.quantity)
    }
  }

  totals
}

fn View.contents(self, member: Member) -> read PartsList {
  if member.pin is none and @drafts.get(member.name) is some(draft) { return draft }
  @versions.at(member.name, member.pin else @stamp) else panic("every link leads to a list")
}

fn View.children(self, member: Member) -> List<Member> {
  @contents(member).links.map((name, link) => member.child(name, link))
}

// Each member after all of its parents, and only once, however many paths lead to it.
fn View.top_down(self, top: Member) -> List<Member> {
  members = graph.reachable([top], member => @children(member)).keys()
  links = members.flat_map(member => @children(member).map(child => (member, child)))
  match graph.dependency_order(members, links) {
    :sorted(bottom_up) => bottom_up.reversed()
    :cycle(cycle) => fail Flaw.cycle(cycle.map(member => member.name))
  }
}

fn add<K: Key + Copy + Owned>(edit totals: Map<K, Nat>, key: K, count: Nat, quantity: Quantity) {
  edit total = totals.get_or_insert(key, Nat.zero())
  total = total.add(count.mul(Nat.from_u64(u64(quantity))))
}
