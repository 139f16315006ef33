// One observation: which of its bytes Earth still owes a receipt for, and where those are kept.

import ./plan { Instrument }
import ./ranges { Range, RangeSet }

// Ids count up, and none is used twice.
pub type Id = Size

// A higher number is more valuable.
pub type Priority = u8

// Consecutive pages of memory, which hold the observation's pages from number `index` on.
pub data Extent { index: Size, pages: Range }

fn Extent.end_index(self) -> Int { @index + @pages.size() }

pub spec fn pages_in(extents: [Extent]) -> Int { extents.sum(extent => extent.pages.size()) }

// Each byte is in one of three states. It's confirmed if it isn't in `unconfirmed`. Otherwise it's
// due to be sent if it's in `queued`, and awaits a receipt if not. `queued` may cover confirmed
// bytes, so that a receipt never has to split it, but it never starts with one.
pub type Observation {
  pub readonly instrument: Instrument?,
  pub priority: Priority,
  pub readonly size: Size,
  pub readonly unconfirmed: RangeSet,
  pub readonly queued: RangeSet,
  pub readonly last_sent: Moment?,
  // Just the pages that have an unconfirmed byte, in the observation's order.
  pub readonly extents: List<Extent>,
}
  claim every pub method except [confirm] {
    @unconfirmed == old @unconfirmed and @extents == old @extents
  }

// What has to be saved to rebuild an observation. `runs` has the pages of each extent.
pub data Parts {
  instrument: Instrument?,
  priority: Priority,
  size: Size,
  unconfirmed: RangeSet,
  queued: RangeSet,
  last_sent: Moment?,
  runs: List<Range>,
}

// Returns the parts of an observation that has just been stored.
pub fn Parts.fresh(
  priority: Priority,
  size: Size,
  take runs: List<Range>,
  instrument: Instrument? = none,
) -> Parts {
  whole = RangeSet.of(Range { start: 0, end: size })
  Parts { instrument, priority, size, unconfirmed: whole, queued: whole, last_sent: none, runs }
}

// Returns none unless the runs are exactly enough to hold the unconfirmed bytes.
pub fn Observation.of(take parts: Parts, page_size: Size) -> Observation? {
  claim if result is some(made) {
    made.instrument == parts.instrument
      and made.priority == parts.priority
      and made.size == parts.size
      and made.unconfirmed == parts.unconfirmed
  }

  Parts { instrument, priority, size, unconfirmed, queued, last_sent, runs } = take parts
  if unconfirmed.is_empty() or unconfirmed.first_from(size) is not none { return none }
  if queued.first_from(size) is not none { return none }

  var needed = RangeSet.new()
  for bytes in unconfirmed.ranges {
    needed.add(Range { start: bytes.start / page_size, end: bytes.end.ceil_div(page_size) })
  }

  var extents = List<Extent>(), index: Size = 0
  extents.reserve_exact(runs.size)
  for pages in runs {
    wanted = try needed.first_from(index)
    if pages.size() > wanted.size() { return none }
    extents.push(Extent { index: wanted.start, pages })
    index = wanted.start + pages.size()
  }

  if needed.first_from(index) is not none { return none }
  var made = Observation { instrument, priority, size, unconfirmed, queued, last_sent, extents }
  made.skip_confirmed()
  made
}

pub fn Observation.page_count(self) -> Size { @extents.sum(extent => extent.pages.size()) }

pub fn Observation.unconfirmed_bytes(self) -> Size {
  @unconfirmed.ranges.sum(bytes => bytes.size())
}

// Counts the ranges beyond the first in each list. Those are what make a checkpoint grow.
pub fn Observation.splits(self) -> Size { @unconfirmed.gap_count() + @queued.gap_count() }

pub fn Observation.has_due(self) -> Bool { not @queued.is_empty() }

// Whether a request for a frame could send it. One that names no instrument can send anyone's.
pub spec fn Observation.is_due_for(self, only: Instrument?) -> Bool {
  @has_due() and (only is none or @instrument == only)
}

pub fn Observation.due(self) -> List<Range> { @queued.overlap(@unconfirmed) }

// Returns the first run of bytes that are due.
pub fn Observation.next_due(self) -> Range? {
  queued = try @queued.ranges.first()
  unconfirmed = @unconfirmed.first_from(queued.start) else panic("the queue starts unconfirmed")
  Range { start: unconfirmed.start, end: min(queued.end, unconfirmed.end) }
}

// Whether some bytes await a receipt, and nothing has been sent since `cutoff`.
pub fn Observation.is_overdue(self, cutoff: Moment) -> Bool {
  @last_sent is some(time) and time <= cutoff and @awaits_receipt()
}

pub fn Observation.awaits_receipt(self) -> Bool { @due() != @unconfirmed.ranges }

// Returns the addresses from an unconfirmed byte to the end of its extent.
pub fn Observation.locate(self, offset: Size, page_size: Size) -> Range {
  extent = @extents[@extents.partition_point(each => each.end_index() * page_size <= offset)]
  within_extent = Size(offset - extent.index * page_size)
  Range { start: extent.pages.start * page_size + within_extent, end: extent.pages.end * page_size }
}

// Notes that every due byte before `end` has been sent.
pub fn Observation.mark_sent(edit self, end: Size, now: Moment) {
  claim @queued.ranges.size <= old @queued.ranges.size

  @queued.remove(Range { start: 0, end })
  @last_sent = now
  @skip_confirmed()
}

fn Observation.skip_confirmed(edit self) {
  claim @unconfirmed == old @unconfirmed
  claim @queued.ranges.size <= old @queued.ranges.size

  while @queued.ranges.first() is some(first) {
    next = @unconfirmed.first_from(first.start)?.start else @size
    if next == first.start { return }
    @queued.remove(Range { start: 0, end: next })
  }
}

// Whether confirming these bytes would cut an unconfirmed range in two.
pub fn Observation.would_split(self, bytes: Range) -> Bool {
  claim result == @unconfirmed.surrounds(bytes)

  around = @unconfirmed.ranges.get(@unconfirmed.position(bytes.start)) else return false
  around.start < bytes.start and bytes.end < around.end
}

// Marks bytes as received. Returns the pages that are no longer needed.
pub fn Observation.confirm(edit self, bytes: Range, page_size: Size) -> List<Range> {
  claim every n: Int {
    @unconfirmed.holds(n) == ((old @unconfirmed).holds(n) and not bytes.start <= n < bytes.end)
  }

  claim @splits() <= (old self).splits() + if (old @unconfirmed).surrounds(bytes) { 1 } else { 0 }

  claim pages_in(@extents) + result.sum(run => run.size()) == pages_in(old @extents)

  @unconfirmed.remove(bytes)
  @skip_confirmed()

  // The pages to free lie wholly between the unconfirmed ranges on either side.
  at = @unconfirmed.position(bytes.start)
  start = if @unconfirmed.ranges.get(at - 1) is some(left) {
    left.end.ceil_div(page_size)
  } else {
    0
  }

  end = match @unconfirmed.ranges.get(at) {
    some(right) => right.start / page_size
    none => @size.ceil_div(page_size)
  }

  if start < end { cut_out(edit @extents, Range { start, end }) } else { [] }
}

// Takes the pages with these indexes out of the extents, and returns them.
fn cut_out(edit extents: List<Extent>, indexes: Range) -> List<Range> {
  claim pages_in(extents) + result.sum(run => run.size()) == pages_in(old extents)

  first = extents.partition_point(extent => extent.end_index() <= indexes.start)
  after = extents.partition_point(extent => extent.index < indexes.end)
  var freed = List<Range>(), kept = List<Extent>()
  for at, extent in extents[first..after] {
    invariant pages_in(kept) + freed.sum(run => run.size()) == pages_in(extents[first..after][..at])

    Extent { index, pages } = extent
    start = pages.start + max(indexes.start - index, 0)
    end = pages.end - max(extent.end_index() - indexes.end, 0)
    freed.push(Range { start, end })
    if pages.start < start {
      kept.push(Extent { index, pages: Range { ..pages, end: start } })
    }

    if end < pages.end {
      kept.push(Extent { index: indexes.end, pages: Range { ..pages, start: end } })
    }
  }

  extents.replace_range(first, after, kept)
  freed
}

// The range that a report of missing bytes adds to the queue. It's widened if other bytes would
// come due with the reported ones.
pub type Requeuing { pub readonly range: Range, pub readonly is_widened: Bool = false }

// Works out how to make the unconfirmed part of these bytes due again, or returns none if there's
// no such part. If that would take another range and it may not split, it joins a neighboring one.
pub fn Observation.to_requeue(self, bytes: Range, may_split: Bool) -> Requeuing? {
  claim if not may_split and result is some(found) { @queued.would_join(found.range) }

  first = try @unconfirmed.first_from(bytes.start)
  if first.start >= bytes.end { return none }

  range = Range { start: first.start, end: bytes.end }
  if may_split { return Requeuing { range } }

  gap = @queued.gap_beside(range) else return Requeuing { range }
  Requeuing {
    range: Range { start: min(range.start, gap.start), end: max(range.end, gap.end) },
    is_widened: @unconfirmed.has_any(gap.start, gap.end),
  }
}

pub fn Observation.requeue(edit self, requeuing: Requeuing) {
  claim @splits()
    <= (old self).splits() + if (old @queued).would_join(requeuing.range) { 0 } else { 1 }

  @queued.add(requeuing.range)
}
