// The fields that checkpoints and journal entries are made of. Every number is a varint.

import leb128
import ./fault { Inconsistent }
import ./ranges { Range, RangeSet }

// The most bytes that a Size or a time can take.
pub const widest = 9

// The most bytes that a number up to `limit` can take.
pub fn width(limit: Size) -> Size { max(Int(u64(limit).bit_width()).ceil_div(7), 1) }

pub type Writer { pub readonly bytes: List<u8> = [] }

pub fn Writer.new() -> Writer { Writer {} }

pub fn Writer.clear(edit self) { @bytes.clear() }

pub fn Writer.byte(edit self, byte: u8) { @bytes.push(byte) }

pub fn Writer.number(edit self, n: Size) { leb128.put(edit @bytes, u64(n)) }

pub fn Writer.time(edit self, time: Moment?) {
  leb128.put(edit @bytes, if time is some(known) { leb128.zigzag(known.micros()) + 1 } else { 0 })
}

pub fn Writer.run(edit self, run: Range) {
  @number(run.start)
  @number(run.size())
}

// Each range is counted from the end of the one before, which keeps its numbers short.
pub fn Writer.set(edit self, sorted: [Range]) {
  @number(sorted.size)
  var end = 0
  for range in sorted {
    @number(range.start - end)
    @number(range.size())
    end = range.end
  }
}

pub fn Writer.list<T>(edit self, items: [T], put: fn(edit Writer, T)) {
  @number(items.size)
  for item in items { put(edit self, item) }
}

pub type Reader { bytes: [u8], at: Int = 0 }

pub fn Reader.new(bytes: [u8]) -> Reader { Reader { bytes } }

pub fn Reader.is_at_end(self) -> Bool { @at == @bytes.size }

pub fn Reader.byte(edit self) -> u8 {
  byte = @bytes.get(@at) else fail Inconsistent {}
  @at += 1
  byte
}

fn Reader.varint(edit self) -> u64 { leb128.read(@bytes, edit @at) else fail Inconsistent {} }

pub fn Reader.number(edit self) -> Size { Size.of(@varint()) else fail Inconsistent {} }

pub fn Reader.time(edit self) -> Moment? {
  code = @varint()
  if code == 0 { return none }
  some(Moment.checked_from_micros(leb128.from_zigzag(code - 1)) else fail Inconsistent {})
}

// Reads a range whose start is counted from `base`.
pub fn Reader.run(edit self, base: Size = 0) -> Range {
  start = base + @number()
  end = Size.of(start + @number()) else fail Inconsistent {}
  if start >= end { fail Inconsistent {} }
  Range { start, end }
}

pub fn Reader.set(edit self) -> RangeSet {
  var set = RangeSet.new()
  for _ in 0..@number() { set.add(@run(set.ranges.last()?.end else 0)) }
  set
}

pub fn Reader.list<T: Owned>(edit self, get: fn(edit Reader) -> T fails Inconsistent) -> List<T> {
  var items = List<T>()
  for _ in 0..@number() { items.push(get(edit self)) }
  items
}
