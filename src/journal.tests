test "a record reads back, and has no seal inside it" (record: Record) {
  line = encode(record)
  expect decode(line) == record and not line.has(seal)
}

test "any part of a line counts as unfinished" (record: Record, size: Size) {
  line = encode(record)
  expect is_unfinished(line.bytes.first_items(size))
}
