// A slow, plain model of SPEC.md, which shares no code with the engine. It has no stamps and no
// index. It keeps a whole copy of the world for each commit, and always searches downward.

// With no pin, `pin` is 0.
pub data Use { quantity: Int, pin: Int }

pub data Sheet { parts: Map<Text, Int> = Map(), uses: Map<Text, Use> = Map() }
pub type World = Map<Text, Sheet>

// `worlds[n]` is everything as commit n left it, and `engineers[n - 1]` made that commit.
pub data Model { worlds: List<World>, engineers: List<Text> = [] }

pub fn Model.new() -> Model { Model { worlds: [Map()] } }

pub fn Model.now(self) -> Int { @worlds.size - 1 }

// The store as it was after commit n.
pub fn Model.up_to(self, n: Int) -> Model {
  Model { worlds: copy @worlds[..n + 1], engineers: copy @engineers[..n] }
}

pub fn follows(world: World, parent: Str, child: Str) -> Bool {
  world.get(parent) is some(sheet) and sheet.uses.get(child) is some(use) and use.pin == 0
}

// All that `top` reaches through unpinned links, and itself.
pub fn reach(world: World, top: Str) -> Set<Text> {
  var found = Set<Text>()
  found.add(top)
  for _ in 0..world.size {
    for name, _ in world {
      if found.any(parent => follows(world, parent, name)) { found.add(name) }
    }
  }

  found
}

// The fewest lists in a path of unpinned links from `top` to `bottom`, counting both.
pub fn distance(world: World, top: Str, bottom: Str) -> Int? {
  var level: List<Text> = [top]
  for size in 1..=world.size + 1 {
    if level.has(bottom) { return size }
    level = world.keys().filter(child => level.any(parent => follows(world, parent, child)))
  }

  none
}

pub fn is_path(world: World, path: [Str]) -> Bool {
  every i in 1..path.size { follows(world, path[i - 1], path[i]) }
}

pub fn has_cycle(world: World) -> Bool {
  world.any((name, _) => reach(world, name).any(below => follows(world, below, name)))
}

pub fn Model.is_edited_by(self, name: Str, n: Int) -> Bool {
  @worlds[n].get(name) != @worlds[n - 1].get(name)
}

// The commits after `since` that edited the list.
pub fn Model.edits(self, name: Str, since: Int) -> List<Int> {
  var numbers = List<Int>()
  for n in since + 1..@worlds.size {
    if @is_edited_by(name, n) { numbers.push(n) }
  }

  numbers
}

// The lists whose assemblies commit n changed.
pub fn Model.revised(self, n: Int) -> List<Text> {
  world = @worlds[n]
  world.keys().filter(top => reach(world, top).any(name => @is_edited_by(name, n))).sorted()
}

// The numbers of a list's revisions, up to commit `last`.
pub fn Model.revisions(self, name: Str, last: Int) -> List<Int> {
  var numbers = List<Int>()
  for n in 1..=last {
    if reach(@worlds[n], name).any(below => @is_edited_by(below, n)) { numbers.push(n) }
  }

  numbers
}

// The last commit after which this was the list's latest revision.
pub fn Model.last_moment(self, name: Str, revision: Int) -> Int {
  var moment = @now()
  while @revisions(name, moment).last() != revision { moment -= 1 }
  moment
}

pub fn Model.total(self, world: World, name: Str, part: Str) -> Int {
  sheet = world[name]
  var total = sheet.parts.get(part) else 0
  for child, use in sheet.uses {
    total += use.quantity * @total(if use.pin == 0 { world } else { @worlds[use.pin] }, child, part)
  }

  total
}

// The pinned links that bring the part into a list that `top` follows.
pub fn Model.pins_holding(self, world: World, top: Str, part: Str) -> List<Text> {
  var pins = List<Text>()
  for name in reach(world, top) {
    for child, use in world[name].uses {
      if use.pin > 0 and @total(@worlds[use.pin], child, part) > 0 {
        pins.push("{name} -> {child}@{use.pin}")
      }
    }
  }

  pins.sorted()
}

// The lists at or beneath `name` that have the part themselves. `pin` is the nearest pin above it.
pub fn Model.holders(self, world: World, name: Str, pin: Int, part: Str) -> Set<Text> {
  sheet = if pin == 0 { world[name] } else { @worlds[pin][name] }
  var found = Set<Text>()
  if sheet.parts.has(part) {
    found.add(if pin == 0 { name } else { "{name}@{@revisions(name, pin).last() else 0}" })
  }

  for child, use in sheet.uses {
    found.add_all(@holders(world, child, if use.pin == 0 { pin } else { use.pin }, part))
  }

  found
}

// Each entry's value, as an update prints it. `show` puts parts first, which is what the 0 is for.
fn printed_values(sheet: Sheet) -> Map<(Int, Text), Text> {
  var values = Map<(Int, Text), Text>()
  for part, quantity in sheet.parts { values[(0, part)] = "{quantity}" }
  for child, use in sheet.uses {
    kind = if use.pin == 0 { "following" } else { "pinned at {use.pin}" }
    values[(1, child)] = "{use.quantity} {kind}"
  }

  values
}

// The OLD and NEW of each of an engineer's replacements that changed one list.
pub type Swaps = List<(Text, Text)>

// The part, and all that a chain of these replacements leads to, in either direction.
fn chain_of(part: Str, swaps: Swaps) -> List<Text> {
  var chain: List<Text> = [part]
  for _ in swaps {
    for (old_part, new_part) in swaps {
      if chain.has(old_part) { chain.push_unique(new_part) }
      if chain.has(new_part) { chain.push_unique(old_part) }
    }
  }

  chain
}

// What an update makes of one list, and the lines that it prints under that list's.
pub fn combine(opened: Sheet, mine: Sheet, theirs: Sheet, swaps: Swaps) -> (Sheet, List<Text>) {
  values = [opened, mine, theirs].map(printed_values)
  var sheet = Sheet {}, lines = List<Text>()
  for key in Set.of(values.flat_map(side => side.keys())).keys().sorted() {
    [was, kept, now] = values.map(side => side.get(key) else "none") else panic("there are three")
    (kind, name) = key
    source = if kept != was { mine } else { theirs }
    if kind == 0 and source.parts.has(name) { sheet.parts[name] = source.parts[name] }
    if kind == 1 and source.uses.has(name) { sheet.uses[name] = source.uses[name] }
    if now == was { continue }

    chain = chain_of(name, swaps)
    chain_values =
      Set.of([opened, mine, theirs].map(side => { chain.map(part => side.parts.get(part) else 0) }))

    clash = if kept != was and kept != now {
      ", clashes with my {kept}"
    } else if kind == 0 and chain_values.size == 3 {
      ", clashes with my replacement"
    } else {
      ""
    }

    lines.push("    {if kind == 0 { "part" } else { "link" }} {name}: {was} -> {now}{clash}")
  }

  (sheet, lines)
}
