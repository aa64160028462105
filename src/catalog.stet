// Everything that has been committed, in memory. Adding a commit carries its stamp upward, so one
// number tells whether anything in a whole assembly has changed.
import ./followers { Followers }
import ./parts { Commit, PartsList }
import ./revisions { Revisions }
import ./versions { Versions }

pub type Catalog {
  pub readonly versions: Versions,
  pub readonly revisions: Revisions,
  pub readonly followers: Followers,
}

pub fn Catalog.new() -> Catalog {
  Catalog { versions: Versions(), revisions: Revisions(), followers: Followers() }
}

// Returns the lists that got a new revision: those in the commit, and all that follow them.
pub fn Catalog.add(edit self, take commit: Commit) -> ignorable Set<Text> {
  for name, list in commit.lists {
    @followers.relink(name, @versions.latest(name) else PartsList {}, list)
  }

  revised = @followers.at_or_above(commit.lists.keys())
  @versions.add(commit)
  @revisions.add(revised, @versions.last_commit())
  revised
}
