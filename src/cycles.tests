type Name = a | b | c | d | e

// That no cycle is missed is proved. This covers the other direction.
test "a cycle that's found is real" (pairs: List<(Name, Name)>) {
  names = Set.of(Name.all.map(name => "{name.name}"))
  links = pairs.map(((parent, child)) => ("{parent.name}", "{child.name}"))
  if find(names, links) is some(cycle) {
    expect not cycle.is_empty()
    for i, name in cycle { expect links.has((name, cycle[(i + 1) % cycle.size])) }
  }
}
