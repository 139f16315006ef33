// Keeps track of which pages are free, and which of those aren't yet safe to reuse.
//
// Damage to the last write looks like a reset, and undoes it. If that write freed pages, their
// observation would be back, and would be sent with whatever they held by then. So a page that was
// just freed may only be reused once another write has followed. The pool is told of every write
// by `note_saved`, and the store asks `was_just_freed` before it puts anything in a page.

import bitset { BitSet }
import ./ranges { Range, RangeSet }

pub type Pool {
  free: BitSet,
  next: Size = 0,
  pub readonly used: Size = 0,
  freed_since_save: List<Range> = [],
  freed_by_last_save: RangeSet,
}

// A checkpoint doesn't say what it freed, so any page counts as just freed until `note_saved`.
pub fn Pool.new(pages: Range) -> Pool {
  var free = BitSet.new()
  _ = free.add_range(pages.start, pages.end)
  Pool { free, freed_by_last_save: RangeSet.of(pages) }
}

// Finds `count` free pages, and leaves them free. Each search starts where the last one ended,
// which spreads the wear, and steers a retry away from a page that failed. No page is found twice
// until every free one has been.
pub fn Pool.find(edit self, count: Size) -> List<Range> {
  var runs = List<Range>(), left = count
  while left > 0 {
    start = @free.first_from(@next) else @free.first_from(0) else panic("spare pages are kept")
    var end = start + 1
    while end - start < left and @free.has(end) { end += 1 }
    runs.push(Range { start, end })
    left -= end - start
    @next = end
  }

  runs
}

// Returns false, and changes nothing, unless all the pages were free.
pub fn Pool.occupy(edit self, run: Range) -> Bool {
  if @free.count_in(run.start, run.end) < run.size() { return false }
  for page in run.start..run.end { @free.remove(page) }
  @used += run.size()
  true
}

pub fn Pool.release(edit self, run: Range) {
  _ = @free.add_range(run.start, run.end)
  @used -= run.size()
  @freed_since_save.push(run)
}

// Notes a write that saved every change so far.
pub fn Pool.note_saved(edit self) {
  @freed_by_last_save = RangeSet.new()
  @freed_since_save.sort_by_int(run => run.start)  // A set is quickest to build in order.
  for run in @freed_since_save { @freed_by_last_save.add(run) }
  @freed_since_save.clear()
}

pub spec fn Pool.differs_only_in_just_freed(self, other: Pool) -> Bool {
  identical(@free, other.free) and @next == other.next and @used == other.used
}

// Whether the last write may have freed any of these pages.
pub fn Pool.was_just_freed(self, runs: [Range]) -> Bool {
  runs.any(run => @freed_by_last_save.has_any(run.start, run.end))
}
