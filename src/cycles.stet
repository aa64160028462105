// Looks for a cycle among named lists. graph.dependency_order does this too, but it claims nothing,
// so this numbers the lists for the library's proved sort.
import graph { Graph }

// Whether each name is linked to the next.
pub spec fn is_walk(links: [(Text, Text)], walk: [Text]) -> Bool {
  walk.size > 0 and every i in 1..walk.size { links.has((walk[i - 1], walk[i])) }
}

// In the cycle, each name is linked to the next, and the last to the first.
pub fn find(names: Set<Text>, links: [(Text, Text)]) -> List<Text>? {
  claim result is not none or every walk: List<Text> {
    if is_walk(links, walk) and walk.size > 1 { walk[0] != walk[walk.size - 1] }
  }

  edges = links.map(link => (number_of(names, link.0), number_of(names, link.1)))
  order = bottom_up(names.size, edges) catch cycle {
    return cycle.nodes.map(number => copy names.key_at(Int(number)))
  }

  prove every walk: List<Text> {
    if is_walk(links, walk) and walk.size > 1 { walk[0] != walk[walk.size - 1] }
  } by {
    descends(names, links, order, walk, walk.size - 1)
  }

  none
}

fn number_of(names: Set<Text>, name: Str) -> Int {
  names.position(name) else panic("each link joins two of the names")
}

fn bottom_up(count: Size, edges: [(Int, Int)]) -> List<u32> {
  claim if succeeds {
    every edge in edges { height(result, edge.1) < height(result, edge.0) }
  }

  linked = Graph.from_edges(count, edges) else panic("there are at most 2^30 lists and links")
  order = linked.reverse_toposort()
  prove every number in 0..count { height(order, number) < order.size }

  order
}

spec fn height(order: [u32], number: Int) -> Int {
  order.find_where(node => Int(node) == number) else order.size
}

spec fn is_below(names: Set<Text>, order: [u32], lower: Str, upper: Str) -> Bool {
  height(order, names.position(lower) else 0) < height(order, names.position(upper) else 0)
}

proof fn descends(names: Set<Text>, links: [(Text, Text)], order: [u32], walk: [Text], steps: Int) {
  require every link in links { is_below(names, order, link.1, link.0) }
  require is_walk(links, walk) and 0 < steps < walk.size
  claim is_below(names, order, walk[steps], walk[0])

  if steps > 1 { descends(names, links, order, walk, steps - 1) }
}
