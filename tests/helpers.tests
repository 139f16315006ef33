// What the tests of the whole store share.

import random { Rng }
import ../core/layout
import ../core/ranges { RangeSet }
import ../device { Memory }
import ../downlink {
  Fault, Frame, Id, Instrument, Loss, Plan, Priority, Range, Span, Status, Store,
}
import ../simulated { SimulatedMemory, Tear }

pub const page_size = 64
pub const journal_pages = 8
pub const max_losses = 6
pub const start = Moment.epoch()

pub const small_plan = Plan {
  largest_observation: 4 * page_size,
  journal_pages,
  max_losses,
  max_splits: 8,
  max_receipt_gaps: 2,
}

pub fn new_memory() -> SimulatedMemory { SimulatedMemory.new(page_size, 54) }

// In `large_memory`, this plan has 907 data pages, and 16 of them are spare.
pub const large_plan = Plan { largest_observation: 65_536 }

pub const shared_plan = Plan { ..large_plan, instruments: 3 }

pub fn large_memory() -> SimulatedMemory { SimulatedMemory.new(4096, 1024) }

// These three read the label, so the memory has to be formatted.
pub fn data_pages() -> Range { layout.read_label().bounds.pages }

pub fn data_page(number: Size) -> Size { data_pages().start + number }

pub fn journal_page(number: Size) -> Size { layout.read_label().areas.entries.first_page + number }

pub fn random_tear(edit rng: Rng) -> Tear {
  [Tear.untouched, :finished, :mixed(u8.wrap(rng.next()))][rng.below(3)]
}

// Returns one of the plan's instruments, or none.
pub fn random_instrument(edit rng: Rng, plan: Plan) -> Instrument? {
  drawn = rng.below(Int(plan.instruments) + 1)
  if drawn < plan.instruments { u8(drawn) } else { none }
}

pub fn random_limit(edit rng: Rng) -> Size? {
  if rng.chance(0.2) { none } else { rng.below(12) }
}

pub fn range(from: Size, to: Size) -> Range { Range { start: from, end: to } }

pub fn span(id: Id, from: Size, to: Size) -> Span { Span { id, offset: from, size: to - from } }

// The runs of bytes that Earth lacks, below the last that it has.
pub fn gaps(id: Id, heard: RangeSet) -> List<Span> {
  var found = List<Span>(), from: Size = 0
  for run in heard.ranges {
    if run.start > from { found.push(span(id, from, run.start)) }
    from = run.end
  }

  found
}

// Bytes that differ from one observation to the next, and from one page to the next.
pub fn sample(seed: Int, size: Size) -> List<u8> {
  List.filled_by(size, i => u8((seed * 37 + i) % 251))
}

// The id that comes next, as long as the newest observation is still held.
fn next_id(store: Store) -> Id { (store.ids().last() else -1) + 1 }

// Records this many whole pages of the sample for the next id.
pub fn add(
  edit store: Store,
  priority: Priority,
  pages: Size,
  instrument: Instrument? = none,
  replaces: Id? = none,
) -> Id {
  bytes = sample(next_id(store), pages * Memory.geometry().page_size)
  store.record(priority, bytes, instrument, replaces)
}

// Records samples of up to `size` bytes, until just `room_left` bytes are free.
pub fn fill(edit store: Store, priority: Priority, size: Size, room_left: Size = 0) {
  var id = next_id(store)
  while store.free_bytes() > room_left {
    id = store.record(priority, sample(id, min(size, store.free_bytes() - room_left))) + 1
  }
}

// Records these priorities, page counts and instruments, and fills the rest at top priority.
pub fn full_store(plan: Plan, first: [(Priority, Size, Instrument?)]) -> Store {
  var store = Store.format(plan)
  for (priority, pages, instrument) in first { _ = add(edit store, priority, pages, instrument) }
  fill(edit store, 255, Memory.geometry().page_size)
  store
}

// Holds this many observations of 200 bytes, each of a higher priority than the last.
pub fn store_with(observations: Size, journal_size: u32) -> Store {
  var store = Store.format(Plan { ..small_plan, journal_pages: journal_size, max_losses: 8 })
  for id in 0..observations { _ = store.record(u8(id), sample(id, 200)) }
  store
}

pub fn lost_ids(store: Store) -> List<Id> { store.losses().map(loss => loss.id) }

fn request_frame(edit store: Store, edit buffer: [u8], now: Moment, only: Instrument?) -> Frame? {
  match only {
    some(instrument) => store.next_frame_of(instrument, edit buffer, now)
    none => store.next_frame(edit buffer, now)
  }
}

// Sends a frame of at most `limit` bytes, and checks that it's from the sample for its id.
pub fn send(
  edit store: Store,
  limit: Size,
  now: Moment = start,
  only: Instrument? = none,
) -> Frame? {
  var buffer = List.filled(limit, u8(0))
  frame = try request_frame(edit store, edit buffer, now, only)
  expect buffer[..frame.size] == sample(frame.id, frame.total)[frame.offset..][..frame.size]
  frame
}

pub fn send_all(edit store: Store, limit: Size = 1000, now: Moment = start) -> List<Frame> {
  var frames = List<Frame>()
  while send(edit store, limit, now) is some(frame) { frames.push(frame) }
  frames
}

// Takes up to this many frames, and carries on after any that can't be read.
pub fn take_pass(
  edit store: Store,
  count: Size,
  frame_size: Size,
  now: Moment,
  only: Instrument? = none,
) -> List<Frame> {
  var frames = List<Frame>(), buffer = List.filled(frame_size, u8(0))
  while frames.size < count {
    next = request_frame(edit store, edit buffer, now, only) catch Fault.unreadable(_) { continue }
    frames.push(next else break)
  }

  frames
}

pub data Holdings { statuses: List<(Id, Status?)>, losses: List<Loss>, free_bytes: Size }

pub fn holdings(store: Store) -> Holdings {
  Holdings {
    statuses: store.ids().map(id => (id, store.status(id))),
    losses: store.losses(),
    free_bytes: store.free_bytes(),
  }
}
