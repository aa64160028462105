// A map in which `cap` has this value, or is missing.
fn with_cap(value: Int?) -> Map<Text, Int> {
  var entries = Map<Text, Int>()
  if value is some(quantity) { entries["cap"] = quantity }
  entries
}

test "an entry takes the value of whoever changed it" {
  (before, after): (Int?, Int?) = each((none, 1), (1, 2), (1, none))
  opened = with_cap(before)
  changed = with_cap(after)
  expect merged(opened, changed, opened) == changed
  expect merged(opened, opened, changed) == changed
  expect merged(opened, changed, changed) == changed
  expect differences(opened, each(opened, changed), changed).all(entry => entry.clash is none)
}

test "two different changes to one entry clash" {
  (opened, mine, theirs): (Int?, Int?, Int?) =
    each((none, 1, 2), (1, 2, 3), (1, none, 2), (1, 2, none))
  expect differences(with_cap(opened), with_cap(mine), with_cap(theirs))
    == [Difference { name: "cap", opened, mine, theirs, clash: :with_my_value }]
}

test "names that differ are sorted, whichever map has them" {
  one = Map.of_pairs<Text, Int>([("c", 1), ("b", 1), ("a-b", 1)])
  other = Map.of_pairs<Text, Int>([("c", 2), ("b", 1), ("a", 1)])
  expect differing(one, other) == ["a", "a-b", "c"]
}
