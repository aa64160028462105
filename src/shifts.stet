// What an update shows: the lines of a refusal, each with how that list's entries have changed.
import ./catalog { Catalog }
import ./conflicts { Conflict }
import ./entries { Difference, are_differences }
import ./parts { Link, Quantity, Stamp }
import ./proposal { Proposal }
import ./versions { Versions }

pub data Shift { conflict: Conflict, detail: Detail }

// `tied` has the parts that clash with a replacement of mine.
pub type Detail =
  | name_taken
  | changed(parts: List<Difference<Quantity>>, links: List<Difference<Link>>, tied: Set<Text>)

// Whether it has just the entries of this list that differ between the two moments.
spec fn Detail.describes(
  self,
  versions: Versions,
  proposal: Proposal,
  moment: Stamp,
  name: Str,
) -> Bool {
  opened = versions.at(name, proposal.opened_at) else return self is :name_taken
  mine = proposal.commit.lists.get(name) else opened
  self is :changed(parts, links, tied)
    and versions.at(name, moment) is some(theirs)
    and are_differences(parts, opened.parts, mine.parts, theirs.parts)
    and are_differences(links, opened.links, mine.links, theirs.links)
    and every part: Text {
      tied.has(part)
        == (proposal.replaced.ties.get(name) is some(groups)
          and groups.clash_at(part, opened.parts, mine.parts, theirs.parts))
    }
}

// What has shifted under these edits, between the moment that was opened and a later one.
pub fn find(catalog: Catalog, proposal: Proposal, moment: Stamp) -> List<Shift> {
  claim result.map(shift => shift.conflict) == conflicts.explain(catalog, proposal, moment)
  claim every shift in result {
    shift.conflict.path.last() is some(name)
      and shift.detail.describes(catalog.versions, proposal, moment, name)
  }

  conflicts.explain(catalog, proposal, moment).map(conflict => {
    name = conflict.path[conflict.path.size - 1]
    Shift { conflict, detail: detail(catalog.versions, proposal, moment, name) }
  })
}

fn detail(versions: Versions, proposal: Proposal, moment: Stamp, name: Str) -> Detail {
  claim result.describes(versions, proposal, moment, name)

  // Only a list that the engineer created can be in their assembly without having been committed.
  opened = versions.at(name, proposal.opened_at) else return :name_taken
  theirs = versions.at(name, moment) else panic("a list is never deleted")
  mine = proposal.commit.lists.get(name) else opened
  :changed(
    entries.differences(opened.parts, mine.parts, theirs.parts),
    entries.differences(opened.links, mine.links, theirs.links),
    proposal.replaced.ties.get(name)?.clashing(opened.parts, mine.parts, theirs.parts) else Set(),
  )
}
