// Flies random missions on memories of other shapes, which do all that device.stet allows them to.
// The plans are as tight as can be, so that a replay has to make the same choices at each limit.

import random { Rng }
import ../device { Geometry, Memory }
import ../downlink { Id, Instrument, Plan, Priority, Receipt, Span, Store }
import ./helpers { holdings, random_instrument, random_limit, sample, send, span, start }

// Leaves old bytes, zeros or noise after a write's end, and tears a write in pieces of any size.
type Harsh { shape: Geometry, contents: List<u8>, rng: Rng, may_tear: Bool = false }

Harsh is Memory {
  fn geometry(self) -> Geometry { @shape }

  fn read(self, address: Size, edit bytes: [u8]) -> Memory.read {
    bytes.copy_from(@contents[address..address + bytes.size])
    :done
  }

  fn write(edit self, page: Size, bytes: [u8]) -> Memory.write {
    page_size = Int(@shape.page_size)
    edit pages = @contents[page * page_size..][..bytes.size.round_up(page_size)]
    if @may_tear and @rng.chance(0.05) {
      piece = 1 + @rng.below(page_size)
      for number, part in bytes.chunks(piece) {
        if @rng.chance(0.7) { pages[number * piece..][..part.size].copy_from(part) }
      }

      return :failed
    }

    pages[..bytes.size].copy_from(bytes)
    match @rng.below(3) {
      0 => pages[bytes.size..].fill(0)
      1 => pages[bytes.size..].copy_from(@rng.bytes(pages.size - bytes.size))
      else => {}
    }

    :done
  }
}

fn random_plan(edit rng: Rng, page_size: Int) -> Plan {
  Plan {
    largest_observation: u32(1 + rng.below(6 * page_size)),
    journal_pages: u32(rng.below(12)),
    max_losses: u32(rng.below(6)),
    max_splits: u32(rng.below(8)),
    max_receipt_gaps: u32(rng.below(4)),
    instruments: [u8(0), 0, 1, 3, 64][rng.below(5)],
  }
}

fn random_spans(edit rng: Rng, store: Store) -> List<Span> {
  var spans = List<Span>()
  for _ in 0..rng.below(if rng.chance(0.1) { 60 } else { 4 }) {
    id = rng.choice(store.ids()) else break
    size = store.status(id)?.size else panic("it's held")
    from = if rng.chance(0.3) { 0 } else { rng.below(size) }
    spans.push(span(id, from, min(from + rng.below(size + 1), size)))
  }

  spans
}

// Now and then, picks an observation that a new one may replace.
fn random_outdated(
  edit rng: Rng,
  store: Store,
  priority: Priority,
  instrument: Instrument?,
) -> Id? {
  id = try rng.choice(store.ids())
  held = store.status(id) else panic("it's held")
  if held.priority < priority and held.instrument == instrument and rng.chance(0.5) {
    id
  } else {
    none
  }
}

// Counts the pages that have an unconfirmed byte.
fn pages_owed(store: Store, page_size: Int) -> Int {
  var pages = Set<(Id, Int)>()
  for id in store.ids() {
    for bytes in store.status(id)?.unconfirmed else [] {
      for page in bytes.start / page_size..bytes.end.ceil_div(page_size) { pages.add((id, page)) }
    }
  }

  pages.size
}

test "on any memory and plan, no page leaks, and open finds just what was flushed" (seed: u32) {
  set_time_limit(120s)
  var rng = random.new(seed)
  page_size = 64 + rng.below(100)
  page_count = 70 + rng.below(30)
  shape = Geometry { page_size: u32(page_size), page_count: u32(page_count) }
  plan = random_plan(edit rng, page_size)
  var memory = Harsh { shape, contents: rng.bytes(page_size * page_count), rng: random.new(seed) }
  var next_id: Id = [0, 1 << 55][rng.below(2)]
  var store = with Memory = edit memory { Store.format(plan, first_id: next_id) }
  room = store.free_bytes()

  memory.may_tear = true
  with Memory = edit memory {
    for minute in 0..150 {
      now = start + 1m * minute
      instrument = random_instrument(edit rng, plan)
      {
        match rng.below(12) {
          0..=3 => {
            bytes = sample(next_id, 1 + rng.below(plan.largest_observation))
            priority = u8(minute / 20 + rng.below(3))
            replaces = random_outdated(edit rng, store, priority, instrument)
            _ = store.record(priority, bytes, instrument, replaces) catch :over_limit | :full
              | :loss_log_full {}
          }
          4..=6 => for _ in 0..rng.below(8) {
            _ = send(edit store, 1 + rng.below(300), now, instrument)
          }
          7..=9 => {
            _ = store.receive(Receipt {
              number: u32(minute + rng.below(9)),
              confirmed: random_spans(edit rng, store),
              missing: random_spans(edit rng, store),
            })
          }
          10 => { _ = store.resend_unanswered(now - 1m * rng.below(20)) }
          else => if rng.choice(store.losses()) is some(loss) {
            store.acknowledge_losses(loss.number)
          }
        }

        if instrument is some(named) {
          if rng.chance(0.05) { _ = store.set_priority_of(named, u8(rng.below(9))) }
          if rng.chance(0.1) { store.set_limit(named, random_limit(edit rng)) }
        }

        store.flush()
      } catch :memory_failed {
        store = Store.open()
      }

      if store.status(next_id) is not none { next_id += 1 }
      reopened = Store.open()
      expect holdings(reopened) == holdings(store)
      for named in 0..plan.instruments {
        expect reopened.usage(u8(named)) == store.usage(u8(named))
      }

      expect store.free_bytes() + pages_owed(store, page_size) * page_size == room
    }
  }
}
