// Compares maps of named values, such as a list's parts, its links, or an expansion's totals. An
// entry that a map lacks has the value none.

// One entry's value when the board was opened, with my edits, and as others have since left it.
pub data Difference<V> { name: Text, opened: V?, mine: V?, theirs: V? }

// Whether some entry has a different value in each of the maps.
pub spec fn has_three_values<V: Equal>(
  one: Map<Text, V>,
  two: Map<Text, V>,
  three: Map<Text, V>,
) -> Bool {
  any name: Text {
    one.get(name) != two.get(name)
      and two.get(name) != three.get(name)
      and three.get(name) != one.get(name)
  }
}

// Whether each entry has my value if I changed it, and otherwise has theirs.
pub spec fn is_merge<V: Equal>(
  entries: Map<Text, V>,
  opened: Map<Text, V>,
  mine: Map<Text, V>,
  theirs: Map<Text, V>,
) -> Bool {
  every name: Text {
    entries.get(name)
      == if mine.get(name) != opened.get(name) { mine.get(name) } else { theirs.get(name) }
  }
}

// Whether these are just the entries that others have changed, each with its three values.
pub spec fn are_differences<V: Equal>(
  shown: [Difference<V>],
  opened: Map<Text, V>,
  mine: Map<Text, V>,
  theirs: Map<Text, V>,
) -> Bool {
  (every name: Text {
    (any entry in shown { entry.name == name }) == (opened.get(name) != theirs.get(name))
  })
    and every entry in shown {
      entry.opened == opened.get(entry.name)
        and entry.mine == mine.get(entry.name)
        and entry.theirs == theirs.get(entry.name)
    }
}

// The names whose values aren't the same in both, sorted.
pub fn differing<V: Equal>(one: Map<Text, V>, other: Map<Text, V>) -> List<Text> {
  claim result.is_sorted()
  claim every name: Text { result.has(name) == (one.get(name) != other.get(name)) }

  names = one.keys() + other.keys().filter(name => not one.has(name))
  names.filter(name => one.get(name) != other.get(name)).sorted()
}

pub fn clashes<V: Equal>(opened: V?, mine: V?, theirs: V?) -> Bool {
  mine != opened and theirs != opened and mine != theirs
}

// The entries that others have changed, sorted by name.
pub fn differences<V: Equal + Copy + Owned>(
  opened: Map<Text, V>,
  mine: Map<Text, V>,
  theirs: Map<Text, V>,
) -> List<Difference<V>> {
  claim are_differences(result, opened, mine, theirs)

  differing(opened, theirs).map(name => {
    Difference { name, opened: opened.get(name), mine: mine.get(name), theirs: theirs.get(name) }
  })
}

// Their entries, with each that I changed or removed as I left it. It's none if any clashes.
pub fn merged<V: Equal + Copy + Owned>(
  opened: Map<Text, V>,
  mine: Map<Text, V>,
  theirs: Map<Text, V>,
) -> Map<Text, V>? {
  claim (result is none) == has_three_values(opened, mine, theirs)
  claim if result is some(entries) { is_merge(entries, opened, mine, theirs) }

  if differing(opened, mine)
      .any(name => clashes(opened.get(name), mine.get(name), theirs.get(name))) {
    return none
  }

  var entries = theirs.filter((name, _) => mine.has(name) or not opened.has(name))
  for name, value in mine {
    invariant every other: Text {
      entries.get(other)
        == if mine.get(other) != opened.get(other) and not _rest.has(other) {
          mine.get(other)
        } else {
          theirs.get(other)
        }
    }

    if opened.get(name) != value { entries[name] = value }
  }

  entries
}
