// The fields that checkpoints and journal entries are made of. Every number is a varint.
//
// Each kind of field has a spec function that gives its bytes. Its writer claims to append those,
// and its reader claims that if they come next, it returns the same value and moves past them.

import leb128
import ./fault { Inconsistent }
import ./ranges { Range, RangeSet, are_apart }

// The most bytes that a Size or a time can take.
pub const widest = 9

// The most bytes that a number up to `limit` can take.
pub fn width(limit: Size) -> Size { max(Int(u64(limit).bit_width()).ceil_div(7), 1) }

pub spec fn number_bytes(n: Int) -> List<u8> { leb128.encoding(max(n, 0)) }

pub spec fn numbers_bytes(numbers: [Size]) -> List<u8> {
  number_bytes(numbers.size) + numbers.flat_map(n => number_bytes(n))
}

pub spec fn optional_bytes(number: Size?) -> List<u8> {
  if number is some(n) { [1] + number_bytes(n) } else { [0] }
}

pub spec fn time_bytes(time: Moment?) -> List<u8> {
  number_bytes(if time is some(known) { Int(leb128.zigzag(known.micros())) + 1 } else { 0 })
}

pub spec fn run_bytes(run: Range, base: Int) -> List<u8> {
  number_bytes(run.start - base) + number_bytes(run.end - run.start)
}

pub spec fn runs_bytes(runs: [Range]) -> List<u8> {
  number_bytes(runs.size) + runs.flat_map(run => run_bytes(run, 0))
}

// Each range is counted from the end of the one before, which keeps its numbers short.
spec fn ranges_bytes(sorted: [Range], base: Int) -> List<u8> {
  first = sorted.first() else return []
  run_bytes(first, base) + ranges_bytes(sorted[1..], first.end)
}

pub spec fn set_bytes(sorted: [Range]) -> List<u8> {
  number_bytes(sorted.size) + ranges_bytes(sorted, 0)
}

pub type Writer { pub readonly bytes: List<u8> = [] }

pub fn Writer.new() -> Writer { Writer {} }

pub fn Writer.byte(edit self, byte: u8) { @bytes.push(byte) }

pub fn Writer.number(edit self, n: Size) {
  claim @bytes == old @bytes + number_bytes(n)

  leb128.put(edit @bytes, u64(n))
}

pub fn Writer.numbers(edit self, numbers: [Size]) {
  claim @bytes == old @bytes + numbers_bytes(numbers)

  @number(numbers.size)
  for n in numbers { @number(n) }
}

pub fn Writer.optional(edit self, number: Size?) {
  claim @bytes == old @bytes + optional_bytes(number)

  @byte(if number is none { 0 } else { 1 })
  if number is some(n) { @number(n) }
}

pub fn Writer.time(edit self, time: Moment?) {
  claim @bytes == old @bytes + time_bytes(time)

  leb128.put(edit @bytes, if time is some(known) { leb128.zigzag(known.micros()) + 1 } else { 0 })
}

pub fn Writer.run(edit self, run: Range, base: Size = 0) {
  claim @bytes == old @bytes + run_bytes(run, base)

  @number(run.start - base)
  @number(run.size())
}

pub fn Writer.runs(edit self, runs: [Range]) {
  claim @bytes == old @bytes + runs_bytes(runs)

  @number(runs.size)
  for run in runs { @run(run) }
}

pub fn Writer.set(edit self, sorted: [Range]) {
  claim @bytes == old @bytes + set_bytes(sorted)

  @number(sorted.size)
  var end: Size = 0
  for range in sorted {
    @run(range, end)
    end = range.end
  }
}

pub type Reader { pub readonly rest: [u8] }

pub fn Reader.new(bytes: [u8]) -> Reader { Reader { rest: bytes } }

pub fn Reader.is_at_end(self) -> Bool { @rest.is_empty() }

pub fn Reader.byte(edit self) -> u8 {
  claim if not (old @rest).is_empty() { succeeds and old @rest == [result] + @rest }

  byte = @rest.get(0) else fail Inconsistent {}
  @rest = @rest[1..]
  byte
}

fn Reader.varint(edit self) -> u64 {
  claim every n: u64 {
    if (old @rest).starts_with(number_bytes(Int(n))) {
      succeeds and result == n and old @rest == number_bytes(Int(n)) + @rest
    }
  }

  prove every n: u64 {
    if @rest.starts_with(number_bytes(Int(n))) {
      leb128.end(@rest, 0) == number_bytes(Int(n)).size and leb128.first(@rest) == n
    }
  } by {
    leb128.reads_back(@rest, n)
  }

  var size = 0
  n = leb128.read(@rest, edit size) else fail Inconsistent {}
  @rest = @rest[size..]
  n
}

pub fn Reader.number(edit self) -> Size {
  claim every n: Size {
    if (old @rest).starts_with(number_bytes(n)) {
      succeeds and result == n and old @rest == number_bytes(n) + @rest
    }
  }

  Size.of(@varint()) else fail Inconsistent {}
}

pub fn Reader.numbers(edit self) -> List<Size> {
  claim every numbers: List<Size> {
    if (old @rest).starts_with(numbers_bytes(numbers)) {
      succeeds and result == numbers and old @rest == numbers_bytes(numbers) + @rest
    }
  }

  count = @number()
  var found = List<Size>()
  for i in 0..count {
    invariant every numbers: List<Size> {
      if (old @rest).starts_with(numbers_bytes(numbers)) {
        count == numbers.size
          and found == numbers[..i]
          and old @rest == number_bytes(count) + numbers[..i].flat_map(n => number_bytes(n)) + @rest
      }
    }

    found.push(@number())
  }

  found
}

pub fn Reader.optional(edit self) -> Size? {
  claim every number: Size? {
    if (old @rest).starts_with(optional_bytes(number)) {
      succeeds and result == number and old @rest == optional_bytes(number) + @rest
    }
  }

  match @byte() {
    0 => none
    1 => @number()
    else => fail Inconsistent {}
  }
}

pub fn Reader.time(edit self) -> Moment? {
  claim every time: Moment? {
    if (old @rest).starts_with(time_bytes(time)) {
      succeeds and result == time and old @rest == time_bytes(time) + @rest
    }
  }

  code = @varint()
  if code == 0 { return none }
  some(Moment.checked_from_micros(leb128.from_zigzag(code - 1)) else fail Inconsistent {})
}

// Reads a range whose start is counted from `base`.
fn Reader.run(edit self, base: Size = 0) -> Range {
  claim every run: Range {
    if run.start >= base and (old @rest).starts_with(run_bytes(run, base)) {
      succeeds and result == run and old @rest == run_bytes(run, base) + @rest
    }
  }

  start = base + @number()
  end = Size.of(start + @number()) else fail Inconsistent {}
  if start >= end { fail Inconsistent {} }
  Range { start, end }
}

pub fn Reader.runs(edit self) -> List<Range> {
  claim every runs: List<Range> {
    if (old @rest).starts_with(runs_bytes(runs)) {
      succeeds and result == runs and old @rest == runs_bytes(runs) + @rest
    }
  }

  count = @number()
  var found = List<Range>()
  for i in 0..count {
    invariant every runs: List<Range> {
      if (old @rest).starts_with(runs_bytes(runs)) {
        count == runs.size
          and found == runs[..i]
          and old @rest
            == number_bytes(count) + runs[..i].flat_map(run => run_bytes(run, 0)) + @rest
      }
    }

    found.push(@run())
  }

  found
}

pub fn Reader.set(edit self) -> RangeSet {
  claim every sorted: List<Range> {
    if are_apart(sorted) and (old @rest).starts_with(set_bytes(sorted)) {
      succeeds and result.ranges == sorted and old @rest == set_bytes(sorted) + @rest
    }
  }

  count = @number()
  var found = RangeSet.new(), end: Size = 0
  for i in 0..count {
    invariant every sorted: List<Range> {
      if are_apart(sorted) and (old @rest).starts_with(set_bytes(sorted)) {
        count == sorted.size
          and found.ranges == sorted[..i]
          and end == (if i == 0 { 0 } else { sorted[i - 1].end })
          and @rest == ranges_bytes(sorted[i..], end) + (old @rest)[set_bytes(sorted).size..]
      }
    }

    range = @run(end)
    found.add(range)
    end = range.end
  }

  found
}
