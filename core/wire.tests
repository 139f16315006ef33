test "no number or time is wider than promised" (n: Size, time: Moment) {
  var out = Writer.new()
  out.number(n)
  expect out.bytes.size == width(n) and width(n) <= widest

  out = Writer.new()
  out.time(time)
  expect out.bytes.size <= widest
}
