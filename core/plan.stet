import ./ranges { Range }

// The sizes that a store is formatted with. Together they bound its checkpoints, so that the room
// set aside for those can never run out.
pub data Plan {
  // In bytes. This much is also kept spare, so that an observation can be written in full before
  // anything is given up for it.
  largest_observation: u32 where it >= 1,
  // The most that recovery has to replay. A longer journal means fewer checkpoints.
  journal_pages: u32 = 64,
  // How many losses can wait to be acknowledged. An eviction that wouldn't fit is refused, so allow
  // at least one for each page of the largest observation.
  max_losses: u32 = 4096,
  // How many times, in all, receipts may split the lists of ranges. Past that, the store remembers
  // less and sends more again.
  max_splits: u32 = 4096,
  // How many gaps in the receipts' numbers are remembered. Past that, the oldest gap is closed, and
  // a receipt from it counts as a repeat.
  max_receipt_gaps: u32 = 256,
}

// What a plan comes to in a particular memory. `pages` are the ones for observations.
pub data Bounds { plan: Plan, page_size: Size where it >= 1, pages: Range }

pub fn Bounds.pages_for(self, size: Size) -> Size { size.ceil_div(@page_size) }

// The most pages that observations may hold between calls.
pub fn Bounds.capacity(self) -> Int { @pages.size() - @pages_for(@plan.largest_observation) }
