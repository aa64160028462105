// Random, interleaved engineers work on the real store and on the model, and have to see the same.
import random
import system { FakeDisk }
import ./integrity { Flaw }
import ./judge { CommitError }
import ./messages
import ./model {
  Model, Sheet, Swaps, Use, World, combine, distance, follows, has_cycle, is_path, reach,
}
import ./queries
import ./replacement { ReplaceError }
import ./script { Reference }
import ./session { EditError }

with Fs, Disk, FileInfo, FileControl = FakeDisk.new()

const engineers: List<Text> = ["ann", "bob", "cy"]
const part_names: List<Text> = ["cap", "fet", "led"]

// An engineer's private copy of the world.
data Desk {
  board: Text,
  opened_at: Int,
  world: World,
  editable: Set<Text>,
  swaps: Map<Text, Swaps> = Map(),  // by list
  replaced: Set<Text> = Set(),
}

// Each runner stands for a process. An engineer picks one for each board, and may share it.
type Trial {
  rng: random.Rng,
  runners: List<Runner>,
  runner_of: List<Int> = [0, 1, 2],
  model: Model = Model(),
  desks: Map<Int, Desk> = Map(),
  counts: Map<Text, Int> = Map(),  // of each verb that succeeded, and of the rarer outcomes
}

fn Trial.say(edit self, who: Int, action: Str) -> Text {
  step = script.parse_line("{engineers[who]}: {action}") else panic("the line isn't blank")
  printed = @runners[@runner_of[who]].play(step)
  @counts.increment(action.cut(' ').0)
  printed
}

fn Trial.any_name(edit self) -> Text { "list{@rng.below(7)}" }

fn Trial.open(edit self, who: Int) -> Desk {
  @runner_of[who] = @rng.below(@runners.size)
  board = @any_name()
  revisions = @model.revisions(board, @model.now())
  var opened_at = @model.now()
  if revisions.is_empty() {
    _ = @say(who, "create {board}")
  } else if @rng.below(4) > 0 {
    _ = @say(who, "open {board}")
  } else {
    number = @rng.below(@model.now() + 2)
    if not revisions.has(number) {
      expect @say(who, "open {board}@{number}") fails Flaw.no_revision(_, _)
    }

    revision = revisions[@rng.below(revisions.size)]
    _ = @say(who, "open {board}@{revision}")
    opened_at = @model.last_moment(board, revision)
  }

  var world = @model.worlds[opened_at]
  if not world.has(board) { world[board] = Sheet {} }
  Desk { board, opened_at, editable: reach(world, board), world }
}

fn Trial.change(edit self, who: Int, edit desk: Desk) {
  list = copy desk.editable.keys()[@rng.below(desk.editable.size)]
  part = part_names[@rng.below(part_names.size)]
  child = @any_name()
  quantity = 1 + @rng.below(2)
  pin = @rng.below(@model.now() + 1)
  is_linked = desk.world[list].uses.has(child)
  match @rng.below(9) {
    0 if is_linked => {
      _ = @say(who, "unlink {list} {child}")
      _ = desk.world[list].uses.swap_remove(child)
    }
    1 | 2 if pin > desk.opened_at => {
      expect @say(who, "link {list} {child}@{pin} 1") fails EditError.too_new(_, _)
    }
    1 | 2 if pin > 0 and @model.revised(pin).has(child) => {
      _ = @say(who, "link {list} {child}@{pin} {quantity}")
      desk.world[list].uses[child] = Use { quantity, pin }
    }
    3 if is_linked => {
      _ = @say(who, "unpin {list} {child}")
      desk.world[list].uses[child].pin = 0
    }
    3 | 4 if child != list => {
      verb = if desk.world.has(child) { "link" } else { "subassembly" }
      _ = @say(who, "{verb} {list} {child} {quantity}")
      if not desk.world.has(child) { desk.world[child] = Sheet {} }
      desk.world[list].uses[child] = Use { quantity, pin: 0 }
    }
    5 | 6 if not desk.world[list].uses.is_empty() => @pin(who, edit desk, list)
    7 if desk.world[list].parts.has(part) => {
      _ = @say(who, "remove {list} {part}")
      _ = desk.world[list].parts.swap_remove(part)
    }
    7 => expect @say(who, "remove {list} {part}") fails EditError.no_part(_, _)
    8 if not desk.editable.has(child) => {
      expect @say(who, "part {child} {part} 1") fails EditError.not_beneath(_, _)
    }
    else => {
      _ = @say(who, "part {list} {part} {quantity}")
      desk.world[list].parts[part] = quantity
      desk.replaced.swap_remove(part)
    }
  }

  desk.editable.add_all(reach(desk.world, list))
}

// Pins one of the list's links, either by default or to a number that may be no revision of it.
fn Trial.pin(edit self, who: Int, edit desk: Desk, list: Str) {
  edit uses = desk.world[list].uses
  child = copy uses.keys()[@rng.below(uses.size)]
  number = @rng.below(@model.now() + 2)
  revisions = @model.revisions(child, desk.opened_at)
  if @rng.below(2) == 0 {
    if revisions.last() is some(opened) {
      _ = @say(who, "pin {list} {child}")
      if uses[child].pin == 0 { uses[child].pin = opened }
    } else {
      expect @say(who, "pin {list} {child}") fails EditError.nothing_to_pin(_)
    }
  } else if number > desk.opened_at {
    expect @say(who, "pin {list} {child}@{number}") fails EditError.too_new(_, _)
  } else if revisions.has(number) {
    _ = @say(who, "pin {list} {child}@{number}")
    uses[child].pin = number
  } else {
    expect @say(who, "pin {list} {child}@{number}") fails Flaw.no_revision(_, _)
  }
}

fn Trial.replace(edit self, who: Int, edit desk: Desk) {
  choice = @rng.below(part_names.size)
  old_part = part_names[choice]
  new_part = part_names[(choice + 1 + @rng.below(part_names.size - 1)) % part_names.size]
  action = "replace {old_part} {new_part}"
  holders =
    reach(desk.world, desk.board).keys().filter(name => desk.world[name].parts.has(old_part))
  pins = @model.pins_holding(desk.world, desk.board, old_part)
  if not pins.is_empty() {
    @counts.increment("frozen")
    answer = @say(who, action) catch ReplaceError(error) { messages.of_replace(error) }
    expect answer.ends_with("beneath these pins: {pins.join(", ")}")
  } else if holders.is_empty() {
    expect @say(who, action) fails ReplaceError.absent(_, _)
  } else {
    var expected = "{engineers[who]}: replaced {old_part} with {new_part}\n"
    for name in holders.sorted() {
      quantity = desk.world[name].parts.swap_remove(old_part) else panic("it has the part")
      desk.world[name].parts.get_or_insert(new_part, 0) += quantity
      desk.swaps.get_or_insert(name, []).push((old_part, new_part))
      expected.add("  in {name}: {quantity}\n")
    }

    expect @say(who, action) == expected
    desk.replaced.add(old_part)
    desk.replaced.swap_remove(new_part)
  }

  @review(who, desk)
}

fn Trial.review(edit self, who: Int, desk: Desk) {
  beneath = reach(desk.world, desk.board)
  if has_cycle(Map.of(beneath.keys(), name => (name, desk.world[name]))) {
    expect @say(who, "review") fails Flaw.cycle(_)
  } else {
    totals = total_lines(@model, desk.world, desk.board)
    expect @say(who, "review") == "{engineers[who]}: reviewed {desk.board}\n{totals}"
  }
}

fn Desk.edited(self, model: Model) -> List<Text> {
  @world.keys().filter(name => model.worlds[@opened_at].get(name) != @world[name])
}

// The lists that would have the commit refused.
fn Desk.changed(self, model: Model) -> List<Text> {
  var reviewed = Set<Text>()
  for top in @edited(model) + [@board] {
    reviewed.add_all(reach(model.worlds[@opened_at], top).union(reach(@world, top)))
  }

  reviewed.keys().filter(name => not model.edits(name, @opened_at).is_empty())
}

fn Trial.update(edit self, who: Int, edit desk: Desk) {
  revisions = @model.revisions(desk.board, @model.now())
  var action = "update", moment = @model.now()
  if @rng.below(2) == 0 {
    number = if @rng.below(4) == 0 or revisions.is_empty() {
      @rng.below(@model.now() + 2)
    } else {
      revisions[revisions.size - 1 - @rng.below(min(revisions.size, 3))]
    }

    action = "update {number}"
    if not revisions.has(number) {
      expect @say(who, action) fails Flaw.no_revision(_, _)
      return
    }

    if @model.revisions(desk.board, desk.opened_at).any(seen => seen > number) {
      expect @say(who, action) fails EditError.too_old(_, _, _)
      return
    }

    moment = @model.last_moment(desk.board, number)
  }

  past = @model.up_to(moment)
  opened = past.worlds[desk.opened_at]
  var world = past.worlds[moment], details = Map<Text, List<Text>>()
  for name, mine in desk.world {
    if opened.has(name) {
      (sheet, lines) = combine(opened[name], mine, world[name], desk.swaps.get(name) else [])
      world[name] = sheet
      details[name] = lines
    } else if world.has(name) {
      details[name] = ["    the name is taken"]
    } else {
      world[name] = mine
    }
  }

  lines = @say(who, action).lines().map(line => copy line)
  listed = lines[1..].filter(line => not line.starts_with("    "))
  check_paths(listed, past, desk)
  expect lines[1..] == listed.flat_map(line => {
    [copy line] + details[line.cut(':').0.words().last() else panic("a path has a list")]
  })

  if details.any(
    (_, shown) => shown.any(line => line.contains("clashes") or line.contains("taken"))
  ) {
    @counts.increment("clash")
    if lines.any(line => line.ends_with("my replacement")) { @counts.increment("tied") }
    expect lines[0] == "{engineers[who]}: can't update {desk.board}"
    return
  }

  if desk.edited(past).any(name => not past.edits(name, desk.opened_at).is_empty()) {
    @counts.increment("merge")
  }

  suffix = if past.revisions(desk.board, moment).last() is some(number) { "@{number}" } else { "" }
  expect lines[0] == "{engineers[who]}: updated {desk.board}{suffix}"
  for name in desk.editable.keys() { desk.editable.add_all(reach(world, name)) }
  desk.world = world
  desk.opened_at = moment
}

fn Trial.commit(edit self, who: Int, desk: Desk) {
  edited = desk.edited(@model)
  var merged = @model.worlds[@model.now()]
  for name in edited { merged[name] = desk.world[name] }
  beneath = reach(desk.world, desk.board)
  unfollowed = edited.filter(name => not beneath.has(name)).sorted()

  if not desk.changed(@model).is_empty() {
    @counts.increment("refusal")
    lines = @say(who, "commit").lines().map(line => copy line)
    expect lines[0].ends_with(": refused, because {desk.board} has shifted")
    check_paths(lines[1..], @model, desk)
  } else if has_cycle(merged) {
    printed = @say(who, "commit") catch CommitError.flawed(:cycle(names)) {
      expect is_path(merged, (names + [names[0]]).map(name => name[..]))
      return
    }

    panic("a cycle was accepted: {printed}")
  } else if not unfollowed.is_empty() {
    @counts.increment("unfollowed")
    answer = @say(who, "commit") catch CommitError(error) { messages.of_commit(error) }
    expect answer == "{desk.board} no longer follows these edited lists: {unfollowed.join(", ")}"
  } else if desk.replaced.any(part => @model.total(merged, desk.board, part) > 0) {
    @counts.increment("brought back")
    held = desk.replaced.keys().sorted().filter_map(part => {
      holders = @model.holders(merged, desk.board, 0, part).keys().sorted()
      if holders.is_empty() { none } else { "{part} in {holders.join(", ")}" }
    })

    answer = @say(who, "commit") catch CommitError(error) { messages.of_commit(error) }
    expect answer == "{desk.board} still holds these replaced parts: {held.join("; ")}"
  } else if edited.is_empty() {
    expect @say(who, "commit")
      == "{engineers[who]}: nothing to commit, and {desk.board} hasn't shifted\n"
  } else {
    @model.worlds.push(merged)
    @model.engineers.push(engineers[who])
    number = @model.now()
    revisions = @model.revised(number).map(name => "{name}@{number}")
    expect @say(who, "commit")
      == "{engineers[who]}: committed {revisions.join(" ")}\n" + @shift_lines(who)
  }
}

// The boards that the last commit revised, and that are open in its process.
fn Trial.shift_lines(edit self, who: Int) -> Text {
  revised = @model.revised(@model.now())
  lines = @desks.filter_map((other, desk) => {
    if @runner_of[other] != @runner_of[who] or not revised.has(desk.board) { return none }
    "  this shifts {desk.board}, which {engineers[other]} has open\n"
  })

  if not lines.is_empty() { @counts.increment("shift") }
  lines.sorted().join("")
}

// Each changed list has one shortest path, which is whole before the edits or whole after them. It
// starts at the board if there's such a path, and otherwise at an edited list.
fn check_paths(lines: [Text], model: Model, desk: Desk) {
  edited = desk.edited(model)
  changed = desk.changed(model)
  paths = lines.map(line => line.cut(':').0.trim().split_text(" -> ").list())
  expect paths.map(path => path[path.size - 1]).sorted().join(" ") == changed.sorted().join(" ")

  worlds: List<World> = [model.worlds[desk.opened_at], desk.world]
  for i, path in paths {
    end = path[path.size - 1]
    authors = model.edits(end, desk.opened_at).map(n => "{model.engineers[n - 1]} in commit {n}")
    expect lines[i].ends_with("{end}: changed by {authors.join(", ")}")

    is_beneath = worlds.any(world => reach(world, desk.board).has(end))
    tops: List<Text> = if is_beneath { [desk.board] } else { edited }
    expect tops.has(path[0]) and worlds.any(world => is_path(world, path))
    expect path.size
      == worlds.flat_map(world => tops.filter_map(top => distance(world, top, end))).min()
  }

  expect paths.map(path => (path[0] != desk.board, path.size)).is_sorted()
}

fn total_lines(model: Model, world: World, name: Str) -> Text {
  var lines = ""
  for part in part_names {
    total = model.total(world, name, part)
    if total > 0 { lines.add("  {part} {total}\n") }
  }

  lines
}

fn diff_lines(model: Model, name: Str, number: Int, other: Str) -> Text {
  var lines = ""
  for part in part_names {
    before = model.total(model.worlds[number], name, part)
    after = model.total(model.worlds[model.now()], other, part)
    if before != after {
      lines.add("  {part}: {amount_text(before)} -> {amount_text(after)}\n")
    }
  }

  lines
}

fn amount_text(amount: Int) -> Text {
  if amount == 0 { "none" } else { "{amount}" }
}

fn show_lines(model: Model, name: Str, number: Int) -> Text {
  sheet = model.worlds[number][name]
  parts = sheet.parts.map((part, quantity) => "  part {part} {quantity}\n")
  links = sheet.uses.map((child, use) => {
    if use.pin > 0 { return "  link {child}@{use.pin} {use.quantity} pinned\n" }
    target = model.revisions(child, number).last() else panic("what's followed has a revision")
    "  link {child}@{target} {use.quantity} following\n"
  })

  (parts.sorted() + links.sorted()).join("")
}

fn history_line(model: Model, name: Str, number: Int) -> Text {
  cause = if not model.worlds[number - 1].has(name) {
    "created"
  } else if model.is_edited_by(name, number) {
    "edited"
  } else {
    children = model.revised(number).filter(child => follows(model.worlds[number], name, child))
    "followed {children.join(", ")}"
  }

  "{name}@{number} by {model.engineers[number - 1]}: {cause}\n"
}

// Reads the store afresh, and asks it about every list, at every number that a commit has had.
fn check_queries(model: Model) {
  catalog = store.load("db")
  now = model.worlds[model.now()]
  var listing = ""
  for name in now.keys().sorted() {
    revisions = model.revisions(name, model.now())
    var history = "", heading = ""
    for number in 0..=model.now() + 1 {
      wanted = Reference { name, revision: number }
      if not revisions.has(number) {
        expect queries.expand(catalog, wanted) fails Flaw.no_revision(_, _)
        continue
      }

      heading = "{name}@{number}\n"
      history.add(history_line(model, name, number))
      expect queries.expand(catalog, wanted)
        == heading + total_lines(model, model.worlds[number], name)
      expect queries.show(catalog, wanted) == heading + show_lines(model, name, number)
      expect queries.history(catalog, wanted) == history

      other = now.key_at(number % now.size)
      expect queries.diff(catalog, wanted, Reference { name: other, revision: none })
        == "{name}@{number} -> {other}@{model.revisions(other, model.now()).last() else 0}\n"
          + diff_lines(model, name, number, other)
    }

    // The latest revision may be an old one, but it has the parts that the list has now.
    latest = Reference { name, revision: none }
    expect queries.expand(catalog, latest) == heading + total_lines(model, now, name)
    expect queries.show(catalog, latest) == heading + show_lines(model, name, model.now())
    expect queries.history(catalog, latest) == history
    listing.add(heading)
  }

  expect queries.list(catalog) == listing
}

fn run_trial(seed: u64) -> Trial {
  var trial = Trial { rng: random.new(seed), runners: engineers.map(_ => Runner(Store.open("db"))) }
  for _ in 0..360 {
    who = trial.rng.below(engineers.size)
    var desk = trial.desks.swap_remove(who) else trial.open(who)
    match trial.rng.below(36) {
      0..=5 => trial.commit(who, desk)
      6 => expect trial.say(who, "abort") == ""
      7..=9 => {
        trial.review(who, desk)
        trial.desks[who] = desk
      }
      10..=12 => {
        trial.update(who, edit desk)
        trial.desks[who] = desk
      }
      13..=15 => {
        trial.replace(who, edit desk)
        trial.desks[who] = desk
      }
      else => {
        trial.change(who, edit desk)
        trial.desks[who] = desk
      }
    }
  }

  check_queries(trial.model)
  trial
}

test "the engine agrees with a plain model" (seed: u64) { _ = run_trial(seed) }

// The test above would still pass if trials stopped reaching the hard cases, so the two below see
// that they do. No one trial reaches them all, and a seed is only here because its trial happens to
// reach those beside it. If a change to the drawing of steps loses one, look for another seed.

test "a trial has plenty of commits and of refusals, and every kind of step" {
  trial = run_trial(1)
  expect trial.model.now() >= 10 and trial.counts["refusal"] >= 10 and trial.counts.has("shift")
  expect script.Verb.all.filter(verb => not trial.counts.has(verb.name)) == []
}

test "trials reach each of the rare outcomes" {
  (seed, outcomes): (u64, List<Text>) = each(
    // An update clashes, one merges two engineers' edits of a list, and a pin stops a replacement.
    (1, ["clash", "merge", "frozen"]),
    (2, ["unfollowed"]),    // A commit has an edit that its board no longer follows.
    (3, ["brought back"]),  // A commit's board holds a replaced part.
    (4, ["tied"]),          // An update clashes with a replacement.
  )
  counts = run_trial(seed).counts
  expect outcomes.filter(outcome => not counts.has(outcome)) == []
}
