// What a script prints, and the layout that queries share. Each report ends with a newline.
import ./conflicts { Conflict }
import ./entries
import ./expansion { Totals }
import ./parts { Stamp }
import ./versions { Versions }

pub fn committed(engineer: Str, number: Stamp, revised: Set<Text>) -> Text {
  names = revised.keys().sorted().map(name => "{name}@{number}")
  "{engineer}: committed {names.join(" ")}\n"
}

pub fn shifted(engineer: Str, board: Str) -> Text {
  "  this shifts {board}, which {engineer} has open\n"
}

pub fn unchanged(engineer: Str, board: Str) -> Text {
  "{engineer}: nothing to commit, and {board} hasn't shifted\n"
}

pub fn refused(engineer: Str, board: Str, conflicts: [Conflict], versions: Versions) -> Text {
  section("{engineer}: refused, because {board} has shifted", conflicts.map(conflict => {
    authors = conflict.commits.map(number => "{versions.engineer(number)} in commit {number}")
    "{conflict.path.join(" -> ")}: changed by {authors.join(", ")}"
  }))
}

pub fn totals(heading: Str, by_part: Totals) -> Text {
  section(heading, by_part.keys().sorted().map(part => "{part} {by_part[part]}"))
}

pub fn changed_totals(heading: Str, before: Totals, after: Totals) -> Text {
  section(heading, entries.differing(before, after).map(part => {
    "{part}: {total_text(before, part)} -> {total_text(after, part)}"
  }))
}

fn total_text(by_part: Totals, part: Str) -> Text {
  if by_part.get(part) is some(total) { "{total}" } else { "none" }
}

pub fn section(heading: Str, lines: [Text]) -> Text {
  var text = "{heading}\n"
  for line in lines { text.add("  {line}\n") }
  text
}
