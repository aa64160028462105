// Reads the lines of a script, such as "ann: part power cap-10uF 4".
import ./parts { Link, Quantity, Stamp }
import ./session { Edit }

pub data Step { engineer: Text, action: Action }

pub type Action =
  | open(board: Text, revision: Stamp?)
  | create(board: Text)
  | change(list: Text, Edit)
  | replace(old_part: Text, new_part: Text)
  | review
  | update(revision: Stamp?)
  | commit
  | abort

// NAME, or NAME@REVISION.
pub data Reference { name: Text, revision: Stamp? }

pub type SyntaxError =
  | cr_inside
  | not_text
  | no_engineer
  | unknown_verb(Text)
  | usage(Verb)
  | bad_name(Text)
  | invisible(name: Text, Char)
  | bad_reference(Text)
  | bad_revision(Text)
  | bad_quantity(Text)

pub table Verb | usage: Str {
  create       | "create BOARD"
  open         | "open BOARD[@REVISION]"
  part         | "part LIST PART QUANTITY"
  remove       | "remove LIST PART"
  subassembly  | "subassembly LIST NEW QUANTITY"
  link         | "link LIST CHILD[@REVISION] QUANTITY"
  unlink       | "unlink LIST CHILD"
  pin          | "pin LIST CHILD[@REVISION]"
  unpin        | "unpin LIST CHILD"
  replace      | "replace OLD NEW"
  review       | "review"
  update       | "update [REVISION]"
  commit       | "commit"
  abort        | "abort"
}

// Returns none for a line that's blank or only a comment.
pub fn parse_line(line: [u8]) -> Step? {
  // A CR may have been meant to end the line, so nothing after one is skipped or misread.
  claim (fails :cr_inside) == goes_on_after_cr(line)

  if line.trim_end_chars("\r").has('\r') { fail SyntaxError.cr_inside }
  text = line.utf8() else fail SyntaxError.not_text

  // Only a whole word starts a comment, since part numbers such as LT3045#PBF have a # in them.
  var words = text.words().list()
  if words.find_where(word => word.starts_with("#")) is some(comment) { words.truncate(comment) }
  if words.is_empty() { return none }
  if words.any(word => word.chars.any(c => c.is_unsafe_to_print())) { fail SyntaxError.not_text }

  [label, verb_name, ..] = words else fail SyntaxError.no_engineer
  engineer = label.strip_suffix(":") else fail SyntaxError.no_engineer
  if engineer.is_empty() { fail SyntaxError.no_engineer }
  verb = Verb.from_name(verb_name) else fail SyntaxError.unknown_verb(verb_name)
  Step { engineer, action: parse_action(verb, words[2..]) }
}

spec fn goes_on_after_cr(line: [u8]) -> Bool {
  any cr in 0..line.size {
    line[cr] == '\r' and any later in cr..line.size { line[later] != '\r' }
  }
}

pub fn parse_reference(word: Str) -> Reference {
  (name, suffix) = word.cut('@')
  if name.is_empty() { fail SyntaxError.bad_reference(word) }
  digits = suffix else return Reference { name, revision: none }
  number = digits.parse_digits(10) else fail SyntaxError.bad_reference(word)
  revision = Stamp.of(number) else fail SyntaxError.bad_reference(word)
  Reference { name, revision }
}

fn parse_action(verb: Verb, operands: [Str]) -> Action {
  match (verb, operands) {
    (:create, [board]) => :create(visible(parse_name(board)))
    (:open, [board]) => {
      Reference { name, revision } = parse_reference(board)
      :open(name, revision)
    }
    (:part, [list, part, quantity]) =>
      :change(list, :set_part(visible(part), parse_quantity(quantity)))
    (:remove, [list, part]) => :change(list, :remove_part(part))
    (:subassembly, [list, child, quantity]) => {
      :change(list, :add_subassembly(visible(parse_name(child)), parse_quantity(quantity)))
    }
    (:link, [list, child, quantity]) => {
      Reference { name, revision } = parse_reference(child)
      :change(list, :set_link(name, Link { quantity: parse_quantity(quantity), pin: revision }))
    }
    (:unlink, [list, child]) => :change(list, :remove_link(parse_name(child)))
    (:pin, [list, child]) => {
      Reference { name, revision } = parse_reference(child)
      :change(list, :pin(name, revision))
    }
    (:unpin, [list, child]) => :change(list, :unpin(parse_name(child)))
    (:replace, [old_part, new_part]) => :replace(old_part, visible(new_part))
    (:review, []) => :review
    (:update, []) => :update(none)
    (:update, [revision]) => :update(parse_revision(revision))
    (:commit, []) => :commit
    (:abort, []) => :abort
    else => fail SyntaxError.usage(verb)
  }
}

fn parse_name(word: Str) -> Text {
  if word.has('@') { fail SyntaxError.bad_name(word) }
  word
}

// For a name that an action brings in. One that's already in a store has to stay usable.
fn visible(name: Str) -> Text {
  for character in name.chars {
    if is_invisible(character) { fail SyntaxError.invisible(name, character) }
  }

  name
}

// Unicode's spaces, the soft hyphen, the word joiner and the byte-order mark.
fn is_invisible(character: Char) -> Bool {
  Int(character) is 0xa0 | 0xad | 0x2000..=0x200b | 0x202f | 0x205f | 0x2060 | 0x3000 | 0xfeff
}

fn parse_revision(word: Str) -> Stamp {
  number = word.parse_digits(10) else fail SyntaxError.bad_revision(word)
  Stamp.of(number) else fail SyntaxError.bad_revision(word)
}

fn parse_quantity(word: Str) -> Quantity {
  number = word.parse_digits(10) else fail SyntaxError.bad_quantity(word)
  Quantity.of(number) else fail SyntaxError.bad_quantity(word)
}
