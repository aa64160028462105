import ./journal { Record }

test "any part of a line counts as unfinished" (record: Record, size: Size) {
  line = journal.encode(record)
  expect is_unfinished(line.bytes.first_items(size))
}
