// Compares maps of named values, such as a list's parts, its links, or an expansion's totals. An
// entry that a map lacks has the value none.

// The names whose values aren't the same in both, sorted.
pub fn differing<V: Equal>(one: Map<Text, V>, other: Map<Text, V>) -> List<Text> {
  claim result.is_sorted()
  claim every name: Text { result.has(name) == (one.get(name) != other.get(name)) }

  names = one.keys() + other.keys().filter(name => not one.has(name))
  names.filter(name => one.get(name) != other.get(name)).sorted()
}
