// Compares maps of named values, such as a list's parts, its links, or an expansion's totals. An
// entry that a map lacks has the value none.

// One entry's value when the board was opened, with my edits, and as others have since left it.
pub data Difference<V: Equal> { name: Text, opened: V?, mine: V?, theirs: V?, clash: Clash? }

// Why an update can't take in an entry that others have changed.
pub type Clash =
  | with_my_value        // I've changed it too, to something else.
  | with_my_replacement  // It's one of a group of tied parts that clashes as a whole.

// Whether some entry has a different value in each of the maps.
pub spec fn has_three_values<V: Equal>(
  one: Map<Text, V>,
  two: Map<Text, V>,
  three: Map<Text, V>,
) -> Bool {
  any name: Text {
    one.get(name) != two.get(name)
      and two.get(name) != three.get(name)
      and three.get(name) != one.get(name)
  }
}

// Whether each entry has my value if I changed it, and otherwise has theirs.
pub spec fn is_merge<V: Equal>(
  entries: Map<Text, V>,
  opened: Map<Text, V>,
  mine: Map<Text, V>,
  theirs: Map<Text, V>,
) -> Bool {
  every name: Text {
    entries.get(name)
      == if mine.get(name) != opened.get(name) { mine.get(name) } else { theirs.get(name) }
  }
}

// Whether these are just the entries that others have changed, each with its three values.
pub spec fn are_differences<V: Equal>(
  shown: [Difference<V>],
  opened: Map<Text, V>,
  mine: Map<Text, V>,
  theirs: Map<Text, V>,
) -> Bool {
  (every name: Text {
    (any entry in shown { entry.name == name }) == (opened.get(name) != theirs.get(name))
  })
    and every entry in shown {
      entry.opened == opened.get(entry.name)
        and entry.mine == mine.get(entry.name)
        and entry.theirs == theirs.get(entry.name)
    }
}

// Whether the entry has the clash that it should. One of its own comes ahead of its group's.
pub spec fn Difference.is_marked(self, is_in_clashing_group: Bool) -> Bool {
  if @mine != @opened and @mine != @theirs {
    @clash is some(:with_my_value)
  } else if is_in_clashing_group {
    @clash is some(:with_my_replacement)
  } else {
    @clash is none
  }
}

// The names whose values aren't the same in both, sorted.
pub fn differing<V: Equal>(one: Map<Text, V>, other: Map<Text, V>) -> List<Text> {
  claim result.is_sorted()
  claim every name: Text { result.has(name) == (one.get(name) != other.get(name)) }

  names = one.keys() + other.keys().filter(name => not one.has(name))
  names.filter(name => one.get(name) != other.get(name)).sorted()
}

// The entries that others have changed, sorted by name. Only parts can be in groups, which
// Ties.clashing finds.
pub fn differences<V: Equal + Copy + Owned>(
  opened: Map<Text, V>,
  mine: Map<Text, V>,
  theirs: Map<Text, V>,
  in_clashing_groups: Set<Text> = Set(),
) -> List<Difference<V>> {
  claim are_differences(result, opened, mine, theirs)
  claim every entry in result { entry.is_marked(in_clashing_groups.has(entry.name)) }
  claim any_clashes(result)
    == (has_three_values(opened, mine, theirs)
      or any name in in_clashing_groups { opened.get(name) != theirs.get(name) })

  differing(opened, theirs).map(name => {
    my_value = mine.get(name)
    clash: Clash? = if my_value != opened.get(name) and my_value != theirs.get(name) {
      :with_my_value
    } else if in_clashing_groups.has(name) {
      :with_my_replacement
    } else {
      none
    }

    Difference { name, opened: opened.get(name), mine: my_value, theirs: theirs.get(name), clash }
  })
}

pub fn any_clashes<V: Equal>(shown: [Difference<V>]) -> Bool {
  shown.any(entry => entry.clash is not none)
}

// Their entries, with each that I changed or removed as I left it.
pub fn merged<V: Equal + Copy + Owned>(
  opened: Map<Text, V>,
  mine: Map<Text, V>,
  theirs: Map<Text, V>,
) -> Map<Text, V> {
  claim is_merge(result, opened, mine, theirs)

  var entries = theirs.filter((name, _) => mine.has(name) or not opened.has(name))
  for name, value in mine {
    invariant every other: Text {
      entries.get(other)
        == if mine.get(other) != opened.get(other) and not _rest.has(other) {
          mine.get(other)
        } else {
          theirs.get(other)
        }
    }

    if opened.get(name) != value { entries[name] = value }
  }

  entries
}
