// The commands that only read. Each returns what it prints.
import ./catalog { Catalog }
import ./expansion
import ./integrity { Flaw }
import ./parts { Stamp }
import ./reports
import ./script { Reference }
import ./snapshot { Snapshot }

// Each list's latest revision.
pub fn list(catalog: Catalog) -> Text {
  catalog.versions.names().sorted().map(name => "{name}@{catalog.revisions.stamp(name)}\n").join("")
}

pub fn expand(catalog: Catalog, wanted: Reference) -> Text {
  // It expands the revision that's asked for, with no drafts, and prints those totals.
  claim if succeeds {
    any expansion.expand(snapshot, root) returned totals {
      identical(snapshot.catalog, catalog)
        and root == wanted.name
        and snapshot.drafts.is_empty()
        and snapshot.stamp == (wanted.revision else catalog.revisions.stamp(root))
        and result == reports.totals("{root}@{snapshot.stamp}", totals)
    }
  }

  revision = resolve(catalog, wanted)
  totals = expansion.expand(Snapshot.committed(catalog, revision), wanted.name)
  reports.totals("{wanted.name}@{revision}", totals)
}

// The parts whose totals differ between two revisions, which needn't be of the same list.
pub fn diff(catalog: Catalog, first: Reference, second: Reference) -> Text {
  from = resolve(catalog, first)
  to = resolve(catalog, second)
  before = expansion.expand(Snapshot.committed(catalog, from), first.name)
  after = expansion.expand(Snapshot.committed(catalog, to), second.name)
  reports.changed_totals("{first.name}@{from} -> {second.name}@{to}", before, after)
}

// A revision's own parts and links, with the revision that each link leads to.
pub fn show(catalog: Catalog, wanted: Reference) -> Text {
  revision = resolve(catalog, wanted)
  contents = catalog.versions.at(wanted.name, revision) else panic("a revision has contents")
  var lines = contents.parts.keys().sorted().map(part => "part {part} {contents.parts[part]}")
  for child in contents.links.keys().sorted() {
    link = contents.links[child]
    target = catalog.revisions.as_of(child, link.pin else revision) else panic("no link dangles")
    kind = if link.pin is none { "following" } else { "pinned" }
    lines.push("link {child}@{target} {link.quantity} {kind}")
  }

  reports.section("{wanted.name}@{revision}", lines)
}

// The revisions up to the one that's wanted, with who made each, and how it reached this list.
pub fn history(catalog: Catalog, wanted: Reference) -> Text {
  last = resolve(catalog, wanted)
  name = wanted.name
  edits = catalog.versions.edits_after(name, 0, last)
  var text = ""
  for i, edited in edits {
    text.add(history_line(catalog, name, edited, if i == 0 { "created" } else { "edited" }))
    followed = followed_after(catalog, name, edited, edits.get(i + 1) else (last + 1))
    for revision in followed.keys().sorted() {
      text.add(history_line(catalog, name, revision, "followed {followed[revision].join(", ")}"))
    }
  }

  text
}

fn history_line(catalog: Catalog, name: Str, revision: Stamp, cause: Str) -> Text {
  "{name}@{revision} by {catalog.versions.engineer(revision)}: {cause}\n"
}

// The revisions between one edit of a list and the next, each with the children that carried it up.
fn followed_after(
  catalog: Catalog,
  name: Str,
  edited: Stamp,
  next: Stamp,
) -> Map<Stamp, List<Text>> {
  contents = catalog.versions.at(name, edited) else panic("a revision has contents")
  var children = Map<Stamp, List<Text>>()
  for child in contents.followed().sorted() {
    for revision in catalog.revisions.between(child, edited, next) {
      children.get_or_insert(revision, []).push(child)
    }
  }

  children
}

fn resolve(catalog: Catalog, wanted: Reference) -> Stamp {
  // A revision that's asked for by number is found if and only if it was committed.
  claim if wanted.revision is some(number) {
    if catalog.revisions.lists(wanted.name, number) { succeeds and result == number } else { fails }
  }

  claim if succeeds and wanted.revision is none { result == catalog.revisions.stamp(wanted.name) }

  name = wanted.name
  if catalog.versions.latest(name) is none { fail Flaw.no_list(name) }

  revision = wanted.revision else catalog.revisions.stamp(name)
  if not catalog.revisions.has(name, revision) { fail Flaw.no_revision(name, revision) }
  revision
}
