// Keeps track of which pages are free.

import bitset { BitSet }
import ./ranges { Range, RangeSet }

pub type Pool {
  free: BitSet,
  next: Size = 0,
  pub readonly used: Size = 0,
  released: List<Range> = [],
}

pub fn Pool.new(pages: Range) -> Pool {
  var free = BitSet.new()
  _ = free.add_range(pages.start, pages.end)
  Pool { free }
}

// Finds `count` free pages, and leaves them free. Each search starts where the last one ended,
// which spreads the wear, and steers a retry away from a page that failed. No page is found twice
// until every free one has been.
pub fn Pool.find(edit self, count: Size) -> List<Range> {
  var runs = List<Range>(), left = count
  while left > 0 {
    start = @free.first_from(@next) else @free.first_from(0) else panic("spare pages are kept")
    var end = start + 1
    while end - start < left and @free.has(end) { end += 1 }
    runs.push(Range { start, end })
    left -= end - start
    @next = end
  }

  runs
}

// Returns false, and changes nothing, unless all the pages were free.
pub fn Pool.occupy(edit self, run: Range) -> Bool {
  if @free.count_in(run.start, run.end) < run.size() { return false }
  for page in run.start..run.end { @free.remove(page) }
  @used += run.size()
  true
}

pub fn Pool.release(edit self, run: Range) {
  _ = @free.add_range(run.start, run.end)
  @used -= run.size()
  @released.push(run)
}

// Returns the pages that have been released since this was last called.
pub fn Pool.take_released(edit self) -> RangeSet {
  var pages = RangeSet.new()
  @released.sort_by_int(run => run.start)
  for run in @released { pages.add(run) }
  @released.clear()
  pages
}
