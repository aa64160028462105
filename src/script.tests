fn action_of(line: Str) -> Action? { parse_line(line)?.action }

test "a line names an engineer and an action" {
  expect parse_line(" ann:\topen  atlas ") == Step { engineer: "ann", action: :open("atlas", none) }
  expect action_of("ann: open atlas@3") == :open("atlas", 3)
  expect action_of("ann: link atlas power@3 2")
    == :change("atlas", :set_link("power", Link { quantity: 2, pin: 3 }))
  expect action_of("ann: update") == :update(none) and action_of("ann: update 4") == :update(4)
  expect action_of("ann: pin atlas power") == :change("atlas", :pin("power", none))
}

test "comments are skipped, and a part number can hold # and @" {
  expect parse_line(each("", "  ", "# ann: commit")) is none
  expect action_of("ann: part vrm 600R@100MHz#T 4 # beads")
    == :change("vrm", :set_part("600R@100MHz#T", 4))
}

test "a quantity is a whole number from 1 up" {
  word = each("0", "-1", "1.5", "x", "9223372036854775808", "99999999999999999999999")
  expect parse_line("ann: part vrm cap {word}") fails :bad_quantity(_)
  expect parse_line("ann: part vrm cap 9223372036854775807") is not none
}

test "other mistakes are told apart" {
  expect parse_line(each("open atlas", "ann:", ": commit")) fails :no_engineer
  expect parse_line("ann: solder") fails :unknown_verb("solder")
  expect parse_line(each("ann: open", "ann: open a b")) fails :usage(:open)
  expect parse_line("ann: update 1 2") fails :usage(:update)
  expect parse_line(
    "ann: update {each("-1", "atlas@4", "9223372036854775807")}"
  ) fails :bad_revision(_)
  expect parse_line("ann: create atlas@2") fails :bad_name(_)
  expect parse_reference(
    each("@1", "a@", "a@-1", "a@1@2", "a@9223372036854775807")
  ) fails :bad_reference(_)
  expect parse_line(concat(["ann: open a", [each(u8(0x1b), u8(0xff))]])) fails :not_text
}

test "a CR inside a line is reported ahead of any other mistake in it" {
  expect parse_line(each("\rann: commit", "ann:\rcommit", "ann: solder\r\r#")) fails :cr_inside
  expect parse_line(concat(["#\r", [u8(0xff)]])) fails :cr_inside
}

test "no line makes the parser panic" (verb: Verb, rest: List<u8>) {
  _ = parse_line(concat(["ann: {verb.name} ", rest])) catch _ { none }
}
