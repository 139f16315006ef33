test "changes read back as they were written" (changes: List<Change>) {
  var out = Writer.new()
  for change in changes { change.encode(edit out) }

  var input = Reader.new(out.bytes)
  for change in changes { expect decode(edit input) == change }
  expect input.is_at_end()
}

test "a change that's cut short is refused" (change: Change) {
  var out = Writer.new()
  change.encode(edit out)

  var input = Reader.new(out.bytes[..out.bytes.size - 1])
  expect decode(edit input) fails Inconsistent {}
}
