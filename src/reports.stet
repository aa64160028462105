// What a script prints, and the layout that queries share. Each report ends with a newline.
import ./conflicts { Conflict }
import ./entries { Difference }
import ./expansion { Totals }
import ./parts { Link, Stamp }
import ./replacement { Swap }
import ./shifts { Shift }
import ./versions { Versions }

pub fn committed(engineer: Str, number: Stamp, revised: Set<Text>) -> Text {
  names = revised.keys().sorted().map(name => "{name}@{number}")
  "{engineer}: committed {names.join(" ")}\n"
}

pub fn shifted(engineer: Str, board: Str) -> Text {
  "  this shifts {board}, which {engineer} has open\n"
}

pub fn unchanged(engineer: Str, board: Str) -> Text {
  "{engineer}: nothing to commit, and {board} hasn't shifted\n"
}

pub fn refused(engineer: Str, board: Str, conflicts: [Conflict], versions: Versions) -> Text {
  section("{engineer}: refused, because {board} has shifted", conflicts.map(conflict => {
    conflict_line(conflict, versions)
  }))
}

pub fn replaced(engineer: Str, old_part: Str, new_part: Str, swaps: [Swap]) -> Text {
  lines = swaps.map(made => "in {made.list}: {made.moved}")
  section("{engineer}: replaced {old_part} with {new_part}", lines)
}

// A board that the engineer created has no revision.
pub fn updated(
  engineer: Str,
  board: Str,
  revision: Stamp?,
  shown: [Shift],
  versions: Versions,
) -> Text {
  suffix = if revision is some(number) { "@{number}" } else { "" }
  section(
    "{engineer}: updated {board}{suffix}",
    shown.flat_map(shift => shift_lines(shift, versions)),
  )
}

pub fn clashed(engineer: Str, board: Str, shown: [Shift], versions: Versions) -> Text {
  section("{engineer}: can't update {board}", shown.flat_map(shift => shift_lines(shift, versions)))
}

fn conflict_line(conflict: Conflict, versions: Versions) -> Text {
  authors = conflict.commits.map(number => "{versions.engineer(number)} in commit {number}")
  "{conflict.path.join(" -> ")}: changed by {authors.join(", ")}"
}

fn shift_lines(shift: Shift, versions: Versions) -> List<Text> {
  var lines: List<Text> = [conflict_line(shift.conflict, versions)]
  match shift.detail {
    :name_taken => lines.push("  the name is taken")
    :changed(parts, links) => {
      for part in parts {
        lines.push("  part {entry_text(part, quantity => "{quantity}")}")
      }

      for link in links { lines.push("  link {entry_text(link, link_text)}") }
    }
  }

  lines
}

fn entry_text<V: Equal + Copy + Owned>(entry: Difference<V>, text: fn(V) -> Text) -> Text {
  opened = entry.opened.map(text) else "none"
  theirs = entry.theirs.map(text) else "none"
  change = "{entry.name}: {opened} -> {theirs}"
  match entry.clash {
    none => change
    some(:with_my_value) => "{change}, clashes with my {entry.mine.map(text) else "none"}"
    some(:with_my_replacement) => "{change}, clashes with my replacement"
  }
}

fn link_text(link: Link) -> Text {
  pin = link.pin else return "{link.quantity} following"
  "{link.quantity} pinned at {pin}"
}

pub fn totals(heading: Str, by_part: Totals) -> Text {
  section(heading, by_part.keys().sorted().map(part => "{part} {by_part[part]}"))
}

pub fn changed_totals(heading: Str, before: Totals, after: Totals) -> Text {
  section(heading, entries.differing(before, after).map(part => {
    "{part}: {total_text(before, part)} -> {total_text(after, part)}"
  }))
}

fn total_text(by_part: Totals, part: Str) -> Text {
  if by_part.get(part) is some(total) { "{total}" } else { "none" }
}

pub fn section(heading: Str, lines: [Text]) -> Text {
  var text = "{heading}\n"
  for line in lines { text.add("  {line}\n") }
  text
}
