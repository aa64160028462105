// What an update shows: the lines of a refusal, each with how that list's entries have changed.
import ./catalog { Catalog }
import ./conflicts { Conflict }
import ./entries { Difference }
import ./parts { Link, Proposal, Quantity, Stamp }
import ./versions { Versions }

pub data Shift { conflict: Conflict, detail: Detail }

pub type Detail =
  | name_taken
  | changed(parts: List<Difference<Quantity>>, links: List<Difference<Link>>)

// What has shifted under these edits, between the moment that was opened and a later one.
pub fn find(catalog: Catalog, proposal: Proposal, moment: Stamp) -> List<Shift> {
  conflicts.explain(catalog, proposal, moment).map(conflict => {
    name = conflict.path[conflict.path.size - 1]
    Shift { conflict, detail: detail(catalog.versions, proposal, moment, name) }
  })
}

fn detail(versions: Versions, proposal: Proposal, moment: Stamp, name: Str) -> Detail {
  // Only a list that the engineer created can be in their assembly without having been committed.
  opened = versions.at(name, proposal.opened_at) else return :name_taken
  theirs = versions.at(name, moment) else panic("a list is never deleted")
  mine = proposal.commit.lists.get(name) else opened
  :changed(
    entries.differences(opened.parts, mine.parts, theirs.parts),
    entries.differences(opened.links, mine.links, theirs.links),
  )
}
