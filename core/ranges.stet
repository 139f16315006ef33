// Sets of numbers, kept as sorted lists of ranges.

// The numbers from `start` up to, but not including, `end`. A range is never empty.
pub data Range { start: Size, end: Size } where start < end

pub fn Range.size(self) -> Size { @end - @start }

// The ranges never touch, so each set has just one form, which is its shortest.
pub type RangeSet { pub readonly ranges: List<Range> = [] }
  claim are_apart(@ranges)

pub spec fn are_apart(ranges: [Range]) -> Bool {
  every i in 0..ranges.size {
    every j in 0..i { ranges[j].end < ranges[i].start }
  }
}

pub fn RangeSet.new() -> RangeSet { RangeSet {} }

pub fn RangeSet.of(range: Range) -> RangeSet { RangeSet { ranges: [range] } }

pub spec fn RangeSet.holds(self, n: Int) -> Bool {
  any range in @ranges { range.start <= n < range.end }
}

pub spec fn RangeSet.surrounds(self, inner: Range) -> Bool {
  any range in @ranges { range.start < inner.start and inner.end < range.end }
}

// Whether adding the range would make no new gap.
pub spec fn RangeSet.would_join(self, added: Range) -> Bool {
  @ranges.is_empty()
    or any range in @ranges { range.start <= added.end and added.start <= range.end }
}

pub fn RangeSet.is_empty(self) -> Bool { @ranges.is_empty() }

// Counts the gaps between the ranges.
pub fn RangeSet.gap_count(self) -> Size { max(@ranges.size - 1, 0) }

// Returns the position of the first range that has a number from `n` up, or the count of ranges.
pub fn RangeSet.position(self, n: Int) -> Size { @ranges.partition_point(range => range.end <= n) }

// Returns the first run of the set's numbers from `n` up.
pub fn RangeSet.first_from(self, n: Size) -> Range? {
  range = try @ranges.get(@position(n))
  Range { start: max(range.start, n), end: range.end }
}

pub fn RangeSet.has(self, n: Size) -> Bool {
  claim result == @holds(n)

  @first_from(n) is some(range) and range.start == n
}

// Whether it has a number from `start` up to, but not including, `end`.
pub fn RangeSet.has_any(self, start: Size, end: Size) -> Bool {
  @first_from(start) is some(range) and range.start < end
}

// Returns the numbers between a range and the set's one before it, or else the one after. Returns
// none if the set is empty, or the range already touches it.
pub fn RangeSet.gap_beside(self, range: Range) -> Range? {
  at = @position(range.start - 1)
  next = @ranges.get(at)
  if next is some(after) and after.start <= range.end { return none }
  if @ranges.get(at - 1) is some(before) { return Range { start: before.end, end: range.start } }
  Range { start: range.end, end: (try next).start }
}

pub fn RangeSet.add(edit self, added: Range) {
  claim every n: Int {
    @holds(n) == ((old self).holds(n) or added.start <= n < added.end)
  }

  claim 1 <= @ranges.size <= old @ranges.size + 1
  claim if (old @ranges).all(range => range.end < added.start) { @ranges == old @ranges + [added] }

  first = @ranges.partition_point(range => range.end < added.start)
  after = @ranges.partition_point(range => range.start <= added.end)
  if first == after {
    @ranges.insert(first, added)
    return
  }

  start = min(added.start, @ranges[first].start)
  end = max(added.end, @ranges[after - 1].end)
  @ranges[first] = Range { start, end }
  @ranges.remove_range(first + 1, after)
}

pub fn RangeSet.remove(edit self, removed: Range) {
  claim every n: Int {
    @holds(n) == ((old self).holds(n) and not removed.start <= n < removed.end)
  }

  // Only a removal from the middle of a range adds one.
  claim @ranges.size <= old @ranges.size + if (old self).surrounds(removed) { 1 } else { 0 }

  var first = @position(removed.start)
  var after = @ranges.partition_point(range => range.start < removed.end)
  if first == after { return }

  low = @ranges[first].start
  high = @ranges[after - 1].end
  if low < removed.start {
    @ranges[first] = Range { start: low, end: removed.start }
    first += 1
  }

  if removed.end < high {
    rest = Range { start: removed.end, end: high }
    if first == after {
      @ranges.insert(first, rest)
      return
    }

    after -= 1
    @ranges[after] = rest
  }

  @ranges.remove_range(first, after)
}

// Returns the ranges of the numbers that are in both sets.
pub fn RangeSet.overlap(self, other: RangeSet) -> List<Range> {
  var shared = List<Range>(), i = 0, j = 0
  while @ranges.get(i) is some(a) and other.ranges.get(j) is some(b) {
    start = max(a.start, b.start)
    end = min(a.end, b.end)
    if start < end { shared.push(Range { start, end }) }
    if a.end < b.end { i += 1 } else { j += 1 }
  }

  shared
}

// Returns the ranges of the numbers that aren't in the other set.
pub fn RangeSet.without(self, other: RangeSet) -> List<Range> {
  var left = List<Range>()
  for range in @ranges {
    var start = range.start
    while other.first_from(start) is some(taken) and taken.start < range.end {
      if start < taken.start { left.push(Range { start, end: taken.start }) }
      start = taken.end
    }

    if start < range.end { left.push(Range { start, end: range.end }) }
  }

  left
}

// Adds the numbers between the range at this position and the next.
pub fn RangeSet.close_gap(edit self, position: Size) {
  claim @ranges.size == old @ranges.size - 1

  @add(Range { start: @ranges[position].end, end: @ranges[position + 1].start })
}
