import ./ranges { Range }

// A plan's instruments are numbered from 0.
pub type Instrument = u8

pub type InstrumentCount = u8 where it <= 64

// The sizes that a store is formatted with. Together they bound its checkpoints, so that the room
// set aside for those can never run out.
pub data Plan {
  // In bytes. This much is also kept spare, so that an observation can be written in full before
  // anything is given up for it.
  largest_observation: u32 where it >= 1,
  // The most that recovery has to replay. Each saved change takes a page or more, and a checkpoint
  // is written when they run out. The default is 1/256 of the memory, and at least 16 pages.
  journal_pages: u32? = none,
  // How many losses can wait to be acknowledged. An eviction that wouldn't fit is refused, so allow
  // at least one for each page of the largest observation. The default is that, and at least 4,096.
  max_losses: u32? = none,
  // How many times, in all, receipts may split the lists of ranges. Past that, the store remembers
  // less and sends more again. README.md says how many to allow.
  max_splits: u32 = 4096,
  // How many gaps in the receipts' numbers are remembered. Past that, the lowest gap is closed, and
  // a receipt from it counts as a repeat.
  max_receipt_gaps: u32 = 256,
  // How many instruments calls may name.
  instruments: InstrumentCount = 0,
}

// A store that has none saves nothing about them, and so keeps the first version's format and room.
pub fn Plan.has_instruments(self) -> Bool { @instruments > 0 }

// Any plan allows an observation with no instrument.
pub fn Plan.allows(self, instrument: Instrument?) -> Bool {
  if instrument is some(named) { named < @instruments } else { true }
}

// Checkpoints grow with the memory, so the default does too. That keeps their cost to a few pages
// for each change.
pub fn Plan.journal_size(self, page_count: u32) -> u32 {
  @journal_pages else max(page_count / 256, 16)
}

// How many losses the log holds, which is `max_losses` if the plan gives that. The default allows
// for the worst case, in which each page of the largest observation evicts one of its own.
pub fn Plan.loss_log_size(self, page_size: Size) -> u32 {
  require page_size >= 1

  claim match @max_losses {
    some(given) => result == given
    none => result >= 4096 and Int(result) * page_size >= @largest_observation
  }

  @max_losses else u32(max(Int(@largest_observation).ceil_div(page_size), 4096))
}

// What a plan comes to in a particular memory. `pages` are the ones for observations.
pub data Bounds { plan: Plan, page_size: Size where it >= 1, pages: Range }

pub fn Bounds.pages_for(self, size: Size) -> Size { size.ceil_div(@page_size) }

pub fn Bounds.loss_log_size(self) -> u32 { @plan.loss_log_size(@page_size) }

// The most pages that observations may hold between calls.
pub fn Bounds.capacity(self) -> Int { @pages.size() - @pages_for(@plan.largest_observation) }
