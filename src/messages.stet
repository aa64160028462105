// The words for each way that a run can fail.
import ./expansion { Member }
import ./integrity { Flaw }
import ./judge { CommitError }
import ./recovery { Damage }
import ./replacement { Holding, ReplaceError }
import ./runner { OrderError }
import ./script { SyntaxError, Verb }
import ./session { EditError }

pub fn of_syntax(error: SyntaxError) -> Text {
  match error {
    :cr_inside => "the line has a CR inside it"
    :not_text => "the line isn't printable UTF-8"
    :no_engineer => "expected ENGINEER: ACTION"
    :unknown_verb(word) => {
      "{word} isn't one of the actions: {Verb.all.map(verb => verb.name).join(", ")}"
    }
    :usage(verb) => "expected ENGINEER: {verb.usage}"
    :bad_name(word) => "expected a name with no @, but found {word}"
    :invisible(name, character) => {
      "the name {name} has an invisible character, U+{Int(character).hex(4).upper_ascii()}"
    }
    :bad_reference(word) => "expected NAME or NAME@REVISION, but found {word}"
    :bad_revision(word) => "expected a revision's number, but found {word}"
    :bad_quantity(word) => "expected a quantity from 1 to {Int.max_value()}, but found {word}"
  }
}

pub fn of_order(error: OrderError) -> Text {
  match error {
    :already_open(engineer, board) => "{engineer} already has {board} open"
    :nothing_open(engineer) => "{engineer} has no board open"
  }
}

pub fn of_edit(error: EditError) -> Text {
  match error {
    :name_taken(name) => "there's already a list named {name}"
    :not_beneath(list, board) => "{board} doesn't reach {list} through unpinned links"
    :no_part(list, part) => "{list} has no part {part}"
    :no_link(list, child) => "{list} has no link to {child}"
    :nothing_to_pin(name) => "{name} has no committed revision to pin"
    :too_new(name, revision) => "there was no {name}@{revision} when the board was opened"
    :too_old(board, revision, open) => "{board}@{revision} is older than the open {board}@{open}"
  }
}

pub fn of_replace(error: ReplaceError) -> Text {
  match error {
    :same_part(part) => "{part} can't be replaced with itself"
    :absent(board, part) => "there's no part {part} anywhere in {board}"
    :too_many(list, part) => "{list} would hold more than {Int.max_value()} of {part}"
    :frozen(part, holders, pins) => {
      revisions = holders.map(member_text).sorted().join(", ")
      links = pins.map(pin => "{pin.list} -> {member_text(pin.child)}").sorted().join(", ")
      "{part} can't be replaced in {revisions}, beneath these pins: {links}"
    }
  }
}

fn member_text(member: Member) -> Text {
  if member.pin is some(revision) { "{member.name}@{revision}" } else { member.name }
}

pub fn of_flaw(flaw: Flaw) -> Text {
  match flaw {
    :no_list(name) => "there's no list named {name}"
    :no_revision(name, revision) => "there's no revision {name}@{revision}"
    :cycle(names) => "{names[0]} would contain itself: {names.join(" -> ")} -> {names[0]}"
  }
}

pub fn of_commit(error: CommitError) -> Text {
  match error {
    :flawed(flaw) => of_flaw(flaw)
    :unfollowed(board, lists) => "{board} no longer follows these edited lists: {lists.join(", ")}"
    :still_held(board, held) => "{board} still holds these replaced parts: {holdings_text(held)}"
  }
}

fn holdings_text(held: [Holding]) -> Text {
  by_part = held.group_by(holding => copy holding.part)
  lines = by_part.keys().sorted().map(part => {
    "{part} in {by_part[part].map(holding => member_text(holding.holder)).sorted().join(", ")}"
  })

  lines.join("; ")
}

pub fn of_damage(damage: Damage) -> Text {
  match damage {
    :unreadable(commit) => "the store's journal is damaged at commit {commit}"
    :unreadable_mark => "the store's last-commit file is damaged"
    :rewritten => "the store's journal was replaced or edited during this run"
  }
}
