import random { Rng }
import ../core/ranges { RangeSet }
import ../downlink { Frame, Id, Instrument, Loss, Plan, Range, Span, Status, Store }
import ../simulated { SimulatedMemory, Tear }

pub const page_size = 64
pub const journal_pages = 8
pub const max_losses = 6
pub const start = Moment.epoch()

pub const small_plan = Plan {
  largest_observation: 4 * page_size,
  journal_pages,
  max_losses,
  max_splits: 8,
  max_receipt_gaps: 2,
}

pub fn new_memory() -> SimulatedMemory { SimulatedMemory.new(page_size, 54) }

// In this memory, the plan's data pages are 117 to 1,023, and 16 of them are spare.
pub const large_plan = Plan { largest_observation: 65_536 }

pub const shared_plan = Plan { ..large_plan, instruments: 3 }

pub fn large_memory() -> SimulatedMemory { SimulatedMemory.new(4096, 1024) }

pub fn random_tear(edit rng: Rng) -> Tear {
  [Tear.untouched, :finished, :mixed(u8.wrap(rng.next()))][rng.below(3)]
}

// Returns one of the plan's instruments, or none.
pub fn random_instrument(edit rng: Rng, plan: Plan) -> Instrument? {
  drawn = rng.below(Int(plan.instruments) + 1)
  if drawn < plan.instruments { u8(drawn) } else { none }
}

pub fn random_limit(edit rng: Rng) -> Size? {
  if rng.chance(0.2) { none } else { rng.below(12) }
}

pub fn range(from: Size, to: Size) -> Range { Range { start: from, end: to } }

pub fn span(id: Id, from: Size, to: Size) -> Span { Span { id, offset: from, size: to - from } }

// The runs of bytes that Earth lacks, below the last that it has.
pub fn gaps(id: Id, heard: RangeSet) -> List<Span> {
  var found = List<Span>(), from: Size = 0
  for run in heard.ranges {
    if run.start > from { found.push(span(id, from, run.start)) }
    from = run.end
  }

  found
}

// Bytes that differ from one observation to the next, and from one page to the next.
pub fn sample(seed: Int, size: Size) -> List<u8> {
  List.filled_by(size, i => u8((seed * 37 + i) % 251))
}

// Sends a frame of at most `limit` bytes, and checks that it's from the sample for its id.
pub fn send(
  edit store: Store,
  limit: Size,
  now: Moment = start,
  only: Instrument? = none,
) -> Frame? {
  var buffer = List.filled(limit, u8(0))
  frame = try match only {
    some(instrument) => store.next_frame_of(instrument, edit buffer, now)
    none => store.next_frame(edit buffer, now)
  }

  expect buffer[..frame.size] == sample(frame.id, frame.total)[frame.offset..][..frame.size]
  frame
}

pub fn send_all(edit store: Store, limit: Size = 1000, now: Moment = start) -> List<Frame> {
  var frames = List<Frame>()
  while send(edit store, limit, now) is some(frame) { frames.push(frame) }
  frames
}

pub data Holdings { statuses: List<(Id, Status?)>, losses: List<Loss>, free_bytes: Size }

pub fn holdings(store: Store) -> Holdings {
  Holdings {
    statuses: store.ids().map(id => (id, store.status(id))),
    losses: store.losses(),
    free_bytes: store.free_bytes(),
  }
}
