// Shortest paths down through unpinned links, as one engineer saw them.
import ./parts { Proposal }
import ./versions { Versions }

// The lists as they were when the board was opened, or with the engineer's edits. A path keeps to
// one side, since links from both could join into a path that never existed.
pub type Side = opened | drafted

// How a list was first found. A top has no parent.
data Step { parent: Text?, depth: Size }

pub type Trails { steps: Map<Text, Step> }

// Searches breadth first from `tops`.
pub fn Trails.search(versions: Versions, proposal: Proposal, side: Side, tops: [Text]) -> Trails {
  var steps = Map.of(tops, top => (top, Step { parent: none, depth: 0 }))
  var level = copy tops, depth: Size = 0
  while not level.is_empty() {
    depth += 1
    var next_level = List<Text>()
    for parent in level {
      for child in followed(versions, proposal, side, parent) {
        if steps.has(child) { continue }
        steps[child] = Step { parent, depth }
        next_level.push(child)
      }
    }

    level = next_level
  }

  Trails { steps }
}

pub fn Trails.has(self, name: Str) -> Bool { @steps.has(name) }

pub fn Trails.names(self) -> List<Text> { @steps.keys() }

// From a top down to this list.
pub fn Trails.path_to(self, name: Str) -> List<Text> {
  require @has(name)

  var upward: List<Text> = [name]
  while @steps[upward[upward.size - 1]].parent is some(parent) { upward.push(parent) }
  upward.reversed()
}

// Most commits only change parts or quantities, and then one search serves for both sides.
pub fn sides_differ(versions: Versions, proposal: Proposal) -> Bool {
  proposal.commit.lists.any((name, draft) => {
    draft.followed() != followed(versions, proposal, :opened, name)
  })
}

fn followed(versions: Versions, proposal: Proposal, side: Side, name: Str) -> List<Text> {
  if side is :drafted and proposal.commit.lists.get(name) is some(draft) { return draft.followed() }
  versions.at(name, proposal.opened_at)?.followed() else []
}
