// What an update finds: the lines of a refusal, each with how that list's entries have changed, and
// which of them clash. The update goes by these same clashes that it prints.
import ./catalog { Catalog }
import ./conflicts { Conflict }
import ./entries { Difference, are_differences, has_three_values }
import ./parts { Link, PartsList, Quantity, Stamp }
import ./proposal { Proposal }
import ./ties { Ties }
import ./trails { View }
import ./versions { Versions }

pub data Shift { conflict: Conflict, detail: Detail }

pub type Detail =
  | name_taken
  | changed(parts: List<Difference<Quantity>>, links: List<Difference<Link>>)

pub fn Detail.has_clash(self) -> Bool {
  match self {
    :name_taken => true
    :changed(parts, links) => entries.any_clashes(parts) or entries.any_clashes(links)
  }
}

// Whether an entry of the list clashes, or its tied parts do, or it's new and its name has been
// taken.
pub spec fn is_clash(opened: PartsList?, mine: PartsList, theirs: PartsList?, tied: Ties?) -> Bool {
  if theirs is some(after) and opened is some(before) {
    has_three_values(before.parts, mine.parts, after.parts)
      or has_three_values(before.links, mine.links, after.links)
      or (tied is some(groups)
        and any part: Text { groups.clash_at(part, before.parts, mine.parts, after.parts) })
  } else {
    theirs != opened
  }
}

// Whether the proposal edits this list, and that clashes at the moment.
pub spec fn clashes_in(versions: Versions, proposal: Proposal, moment: Stamp, name: Str) -> Bool {
  proposal.commit.lists.get(name) is some(mine)
    and is_clash(
      versions.at(name, proposal.opened_at),
      mine,
      versions.at(name, moment),
      proposal.replaced.ties.get(name),
    )
}

// Whether it has just the entries of this list that differ between the two moments.
spec fn Detail.describes(
  self,
  versions: Versions,
  proposal: Proposal,
  moment: Stamp,
  name: Str,
) -> Bool {
  opened = versions.at(name, proposal.opened_at) else return self is :name_taken
  mine = proposal.commit.lists.get(name) else opened
  self is :changed(parts, links)
    and versions.at(name, moment) is some(theirs)
    and are_differences(parts, opened.parts, mine.parts, theirs.parts)
    and are_differences(links, opened.links, mine.links, theirs.links)
    and (every link in links { link.is_marked(is_in_clashing_group: false) })
    and every part in parts {
      part.is_marked(
        proposal.replaced.ties.get(name) is some(groups)
          and groups.clash_at(part.name, opened.parts, mine.parts, theirs.parts)
      )
    }
}

// What has shifted under these edits, between the moment that was opened and a later one.
pub fn find(catalog: Catalog, proposal: Proposal, moment: Stamp) -> List<Shift> {
  claim result.map(shift => shift.conflict) == conflicts.explain(catalog, proposal, moment)
  claim every shift in result {
    shift.conflict.path.last() is some(name)
      and shift.detail.describes(catalog.versions, proposal, moment, name)
      and shift.detail.has_clash() == clashes_in(catalog.versions, proposal, moment, name)
  }

  // No list that clashes is left out.
  claim every name: Text {
    if proposal.opened_at <= moment and clashes_in(catalog.versions, proposal, moment, name) {
      any shift in result { shift.conflict.path.last() == name }
    }
  }

  found = conflicts.explain(catalog, proposal, moment)
  prove every name: Text {
    if proposal.opened_at <= moment and clashes_in(catalog.versions, proposal, moment, name) {
      any conflict in found { conflict.path.last() == name }
    }
  } by {
    // A list only clashes if someone else has edited it, and it's a path to itself.
    catalog.versions.unedited_stays(name, proposal.opened_at, moment)
    prove conflicts.leads_to_change(
      View { versions: catalog.versions, proposal, side: :opened },
      moment,
      [name],
      name,
    )
  }

  found.map(conflict => {
    name = conflict.path[conflict.path.size - 1]
    Shift { conflict, detail: detail(catalog.versions, proposal, moment, name) }
  })
}

fn detail(versions: Versions, proposal: Proposal, moment: Stamp, name: Str) -> Detail {
  claim result.describes(versions, proposal, moment, name)
  claim result.has_clash() == clashes_in(versions, proposal, moment, name)

  draft = proposal.commit.lists.get(name)
  theirs = versions.at(name, moment) else panic("a list is never deleted")
  opened = versions.at(name, proposal.opened_at) else {
    if draft is none { panic("a list that's reached is a draft or is committed") }
    return :name_taken
  }

  mine = draft else opened
  ties = proposal.replaced.ties.get(name)
  in_clashing_groups = ties?.clashing(opened.parts, mine.parts, theirs.parts) else Set()
  :changed(
    entries.differences(opened.parts, mine.parts, theirs.parts, in_clashing_groups),
    entries.differences(opened.links, mine.links, theirs.links),
  )
}
