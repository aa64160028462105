// The values that the whole engine speaks in: parts lists, the links between them, and commits.

// Commits are numbered from 1, and 0 stands for the time before the first. A revision has the
// number of the commit that made it, so power@7 is the power section as commit 7 left it.
pub type Stamp = Size

pub type Quantity = Int where it >= 1

// One list's use of another. With no pin, it follows the other's latest revision.
pub data Link { quantity: Quantity, pin: Stamp? = none }

pub data PartsList { parts: Map<Text, Quantity> = Map(), links: Map<Text, Link> = Map() }

// The new contents of each list that an engineer changed or created.
pub data Commit { engineer: Text, lists: Map<Text, PartsList> }

pub fn PartsList.follows(self, child: Str) -> Bool {
  @links.get(child) is some(link) and link.pin is none
}

// The lists that this one has unpinned links to.
pub fn PartsList.followed(self) -> List<Text> {
  claim every child: Text { result.has(child) == @follows(child) }

  @links.keys().filter(child => @follows(child))
}
