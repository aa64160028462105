import ./messages

fn action_of(line: Str) -> Action? { parse_line(line)?.action }

test "a line names an engineer and an action" {
  expect parse_line(" ann:\topen  atlas ") == Step { engineer: "ann", action: :open("atlas", none) }
  expect action_of("ann: open atlas@3") == :open("atlas", 3)
  expect action_of("ann: link atlas power@3 2")
    == :change("atlas", :set_link("power", Link { quantity: 2, pin: 3 }))
  expect action_of("ann: update") == :update(none) and action_of("ann: update 4") == :update(4)
  expect action_of("ann: pin atlas power") == :change("atlas", :pin("power", none))
}

test "comments are skipped, and a part number can hold # and @" {
  expect parse_line(each("", "  ", "# ann: commit")) is none
  expect action_of("ann: part vrm 600R@100MHz#T 4 # beads")
    == :change("vrm", :set_part("600R@100MHz#T", 4))
}

test "a quantity is a whole number from 1 up" {
  word = each("0", "-1", "1.5", "x", "9223372036854775808", "99999999999999999999999")
  expect parse_line("ann: part vrm cap {word}") fails :bad_quantity(_)
  expect parse_line("ann: part vrm cap 9223372036854775807") is not none
}

test "other mistakes are told apart" {
  expect parse_line(each("open atlas", "ann:", ": commit")) fails :no_engineer
  expect parse_line("ann: solder") fails :unknown_verb("solder")
  expect parse_line(each("ann: open", "ann: open a b")) fails :usage(:open)
  expect parse_line("ann: update 1 2") fails :usage(:update)
  expect parse_line(
    "ann: update {each("-1", "atlas@4", "9223372036854775807")}"
  ) fails :bad_revision(_)
  expect parse_line("ann: create atlas@2") fails :bad_name(_)
  expect parse_reference(
    each("@1", "a@", "a@-1", "a@1@2", "a@9223372036854775807")
  ) fails :bad_reference(_)
  expect parse_line(concat(["ann: open a", [each(u8(0x1b), u8(0xff))]])) fails :not_text
}

// The invisible characters that README.md lists, as a message gives them.
const invisible_codes = "U+00A0 U+00AD U+2000 U+2001 U+2002 U+2003 U+2004 U+2005 U+2006 U+2007 "
  + "U+2008 U+2009 U+200A U+200B U+202F U+205F U+2060 U+3000 U+FEFF"

// The code of each character that gets the line rejected, if it's put where the _ is.
fn rejected_codes(line: Str) -> Text {
  var codes = List<Text>()
  for code in 0x80..=0xffff {
    character = Char.of(u32(code)) else continue
    if character.is_unsafe_to_print() { continue }

    _ = parse_line(line.replace("_", "{character}")) catch error {
      codes.push(messages.of_syntax(error).words().last() else "")
      none
    }
  }

  codes.join(" ")
}

test "no action brings in a name with an invisible character, and any other character will do" {
  name = each("_a", "a_b", "a_")
  action =
    each("part vrm {name} 1", "replace cap {name}", "create {name}", "subassembly vrm {name} 1")
  expect rejected_codes("ann: {action}") == invisible_codes
}

test "a name that's already in a store can be used, whatever its characters" {
  action = each(
    "open a_",
    "part a_ cap 1 # _",
    "remove a_ cap_",
    "replace cap_ cap",
    "subassembly a_ b 1",
    "link a_ b_ 1",
    "unlink a_ b_",
    "pin a_ b_",
    "unpin a_ b_",
  )
  expect rejected_codes("ann_: {action}") == ""
}

test "the first of a name's invisible characters is the one that's reported" {
  message = "{parse_line("ann: create µ\u{feff}\u{a0}") is none}" catch e { messages.of_syntax(e) }
  expect message.ends_with("U+FEFF")
}

test "a CR inside a line is reported ahead of any other mistake in it" {
  expect parse_line(each("\rann: commit", "ann:\rcommit", "ann: solder\r\r#")) fails :cr_inside
  expect parse_line(concat(["#\r", [u8(0xff)]])) fails :cr_inside
}

test "no line makes the parser panic" (verb: Verb, rest: List<u8>) {
  _ = parse_line(concat(["ann: {verb.name} ", rest])) catch _ { none }
}
