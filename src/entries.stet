// Compares maps of named values, such as a list's parts, its links, or an expansion's totals. An
// entry that a map lacks has the value none.

// One entry's value when the board was opened, with my edits, and as others have since left it.
pub data Difference<V> { name: Text, opened: V?, mine: V?, theirs: V? }

// The names whose values aren't the same in both, sorted.
pub fn differing<V: Equal>(one: Map<Text, V>, other: Map<Text, V>) -> List<Text> {
  claim result.is_sorted()
  claim every name: Text { result.has(name) == (one.get(name) != other.get(name)) }

  names = one.keys() + other.keys().filter(name => not one.has(name))
  names.filter(name => one.get(name) != other.get(name)).sorted()
}

pub fn clashes<V: Equal>(opened: V?, mine: V?, theirs: V?) -> Bool {
  mine != opened and theirs != opened and mine != theirs
}

// The entries that others have changed, sorted by name.
pub fn differences<V: Equal + Copy + Owned>(
  opened: Map<Text, V>,
  mine: Map<Text, V>,
  theirs: Map<Text, V>,
) -> List<Difference<V>> {
  differing(opened, theirs).map(name => {
    Difference { name, opened: opened.get(name), mine: mine.get(name), theirs: theirs.get(name) }
  })
}

// Their entries, with each that I changed or removed as I left it. It's none if any clashes.
pub fn merged<V: Equal + Copy + Owned>(
  opened: Map<Text, V>,
  mine: Map<Text, V>,
  theirs: Map<Text, V>,
) -> Map<Text, V>? {
  if differing(opened, mine)
      .any(name => clashes(opened.get(name), mine.get(name), theirs.get(name))) {
    return none
  }

  var entries = theirs.filter((name, _) => mine.has(name) or not opened.has(name))
  for name, value in mine {
    if opened.get(name) != value { entries[name] = value }
  }

  entries
}
