// Random, interleaved engineers work on the real store and on the model, and have to see the same.
import random
import system { FakeDisk }
import ./integrity
import ./model { Model, Sheet, Use, World, distance, has_cycle, is_path, reach }
import ./queries

with Fs, Disk, FileInfo, FileControl = FakeDisk.new()

const engineers: List<Text> = ["ann", "bob", "cy"]
const part_names: List<Text> = ["cap", "fet"]

// An engineer's private copy of the world.
data Desk { board: Text, opened_at: Int, world: World, editable: Set<Text> }

// Each engineer has a runner of their own, as if in a separate process.
type Trial {
  rng: random.Rng,
  runners: List<Runner>,
  model: Model = Model(),
  desks: Map<Int, Desk> = Map(),
  refusals: Int = 0,
}

fn Trial.say(edit self, who: Int, action: Str) -> Text {
  step = script.parse_line("{engineers[who]}: {action}") else panic("the line isn't blank")
  @runners[who].play(step)
}

fn Trial.any_name(edit self) -> Text { "list{@rng.below(7)}" }

fn Trial.open(edit self, who: Int) -> Desk {
  board = @any_name()
  var world = @model.worlds[@model.now()]
  _ = @say(who, if world.has(board) { "open {board}" } else { "create {board}" })
  if not world.has(board) { world[board] = Sheet {} }
  Desk { board, opened_at: @model.now(), editable: reach(world, board), world }
}

fn Trial.change(edit self, who: Int, edit desk: Desk) {
  list = copy desk.editable.keys()[@rng.below(desk.editable.size)]
  part = part_names[@rng.below(2)]
  child = @any_name()
  quantity = 1 + @rng.below(2)
  pin = @rng.below(@model.now() + 1)
  is_linked = desk.world[list].uses.has(child)
  match @rng.below(6) {
    0 if is_linked => {
      _ = @say(who, "unlink {list} {child}")
      _ = desk.world[list].uses.swap_remove(child)
    }
    1 | 2 if pin > desk.opened_at => {
      expect @say(who, "link {list} {child}@{pin} 1") fails session.EditError.too_new(_, _)
    }
    1 | 2 if pin > 0 and @model.revised(pin).has(child) => {
      _ = @say(who, "link {list} {child}@{pin} {quantity}")
      desk.world[list].uses[child] = Use { quantity, pin }
    }
    3 if is_linked => {
      _ = @say(who, "unpin {list} {child}")
      desk.world[list].uses[child].pin = 0
    }
    3 | 4 if child != list => {
      verb = if desk.world.has(child) { "link" } else { "subassembly" }
      _ = @say(who, "{verb} {list} {child} {quantity}")
      if not desk.world.has(child) { desk.world[child] = Sheet {} }
      desk.world[list].uses[child] = Use { quantity, pin: 0 }
    }
    else => {
      _ = @say(who, "part {list} {part} {quantity}")
      desk.world[list].parts[part] = quantity
    }
  }

  desk.editable.add_all(reach(desk.world, desk.board))
}

fn Trial.commit(edit self, who: Int, desk: Desk) {
  opened = @model.worlds[desk.opened_at]
  edited = desk.world.keys().filter(name => opened.get(name) != desk.world[name])
  var reviewed = Set<Text>(), merged = @model.worlds[@model.now()]
  for top in edited + [desk.board] {
    reviewed.add_all(reach(opened, top).union(reach(desk.world, top)))
  }

  for name in edited { merged[name] = desk.world[name] }
  changed = reviewed.keys().filter(name => not @model.edits(name, desk.opened_at).is_empty())

  if not changed.is_empty() {
    @refusals += 1
    check_refusal(@say(who, "commit"), desk, opened, edited, changed)
  } else if edited.is_empty() {
    expect @say(who, "commit").contains("nothing to commit")
  } else if has_cycle(merged) {
    expect @say(who, "commit") fails integrity.Flaw.cycle(_)
  } else {
    @model.worlds.push(merged)
    number = @model.now()
    revisions = @model.revised(number).map(name => "{name}@{number}")
    expect @say(who, "commit") == "{engineers[who]}: committed {revisions.join(" ")}\n"
  }
}

// Each changed list has one shortest path, which is whole before the edits or whole after them. It
// starts at the board if there's such a path, and otherwise at an edited list.
fn check_refusal(report: Str, desk: Desk, opened: World, edited: [Text], changed: [Text]) {
  lines = report.lines()
  expect lines[0].contains("refused")
  paths = lines[1..].map(line => line.cut(':').0.trim().split_text(" -> ").list())
  expect paths.map(path => path[path.size - 1]).sorted().join(" ") == changed.sorted().join(" ")

  worlds: List<World> = [opened, desk.world]
  for path in paths {
    end = path[path.size - 1]
    is_beneath = worlds.any(world => reach(world, desk.board).has(end))
    tops: List<Text> = if is_beneath { [desk.board] } else { edited }
    expect tops.has(path[0]) and worlds.any(world => is_path(world, path))
    expect path.size
      == worlds.flat_map(world => tops.filter_map(top => distance(world, top, end))).min()
  }

  expect paths.map(path => (path[0] != desk.board, path.size)).is_sorted()
}

// Reads the store afresh, and expands every revision that was ever committed.
fn check_expansions(model: Model) {
  catalog = store.load("db")
  for number in 1..=model.now() {
    for name in model.revised(number) {
      var expected = "{name}@{number}\n"
      for part in part_names {
        total = model.total(model.worlds[number], name, part)
        if total > 0 { expected.add("  {part} {total}\n") }
      }

      expect queries.expand(catalog, script.Reference { name, revision: number }) == expected
    }
  }
}

fn run_trial(seed: u64) -> Trial {
  var trial = Trial { rng: random.new(seed), runners: engineers.map(_ => Runner(Store.open("db"))) }
  for _ in 0..200 {
    who = trial.rng.below(engineers.size)
    var desk = trial.desks.swap_remove(who) else trial.open(who)
    if trial.rng.below(4) == 0 {
      trial.commit(who, desk)
    } else {
      trial.change(who, edit desk)
      trial.desks[who] = desk
    }
  }

  check_expansions(trial.model)
  trial
}

test "the engine agrees with a plain model" (seed: u64) { _ = run_trial(seed) }

test "a trial has plenty of commits and of refusals" {
  trial = run_trial(1)
  expect trial.model.now() >= 10 and trial.refusals >= 10
}
