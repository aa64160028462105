test "a record reads back, and has no seal inside it" (record: Record) {
  line = encode(record)
  expect decode(line) == record and not line.has(seal)
}
